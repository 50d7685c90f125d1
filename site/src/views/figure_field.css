.figure, .refusal { display: grid; align-content: start }
.figure .field-error { margin-block: 0.25rem 0; color: var(--query); font-size: 0.93rem }
.figure .frozen { margin-block: 0.25rem 0; color: var(--foreground); font-size: 0.93rem; font-weight: 600 }

.move {
  justify-self: start;
  min-block-size: 2.5rem;
  margin-block-start: 0.375rem;
  background: var(--card);
  box-shadow: inset 0 0 0 1px var(--query);
  font-weight: 600;
}
