.grades {
  display: grid;
  grid-template-columns: repeat(auto-fit, minmax(min(18rem, 100%), 1fr));
  gap: 1rem;
}

.add { display: grid; grid-template-columns: 1fr auto; gap: 0.5rem }
.add :global(.figure) { display: contents }
.add > button { grid-area: 1 / 2 }
.add :global(.refusal) { grid-column: 1 / -1 }

ol { display: grid; gap: 0.25rem; margin: 0; padding: 0; outline: none }

li {
  display: flex;
  align-items: center;
  gap: 0.625rem;
  margin: 0;
  padding: 0.3rem 0.25rem 0.3rem 0.75rem;
  border-radius: var(--radius);
}

li strong { flex: 1; font-variant-numeric: tabular-nums }
li.is-sample { background: color-mix(in srgb, var(--grade) 14%, transparent) }

.totals {
  display: flex;
  justify-content: space-between;
  gap: 1rem;
  margin-block-start: auto;
  padding-block-start: 0.75rem;
  border-block-start: 1px solid var(--border);
}

.totals > div { display: block }
dt { color: var(--muted-foreground); font-size: 0.85rem }
dd { margin: 0; font-size: 1.15rem; font-weight: 650 }
