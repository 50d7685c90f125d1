.question {
  display: flex;
  flex-direction: column;
  gap: 0.625rem;
  padding: 0.875rem 1rem;
  border: 2px solid var(--tone);
  border-radius: 12px;
  outline: none;
  background: var(--tone-wash);
}

h2 { color: var(--tone); font-size: 1.35rem }

button {
  flex: 1 0 auto;
  min-block-size: 2.75rem;
  background: var(--card);
  box-shadow: inset 0 0 0 1px var(--tone);
  font-weight: 600;
}

.yes { background: var(--tone); color: var(--card) }
.blocking { color: var(--tone); font-weight: 600 }

/* The keys are only offered while they work. */
kbd { border: 1px solid; background: none; color: inherit; opacity: 0.25 }
.question:focus-within kbd { opacity: 1 }
