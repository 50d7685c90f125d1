.bench {
  display: grid;
  grid-template-columns: repeat(auto-fit, minmax(min(28rem, 100%), 1fr));
  gap: 1rem;
}

.progress { display: grid; gap: 0.375rem; margin-block-start: auto; font-size: 0.9rem }
.progress progress { inline-size: 100%; --primary: var(--grade) }
