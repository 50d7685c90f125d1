.request { display: grid; grid-template-columns: 1fr 9.5rem; align-items: center; gap: 0.5rem 1rem }

/* A refusal is too long for the field's own column. */
form, .request :global(.figure) { display: contents }
.request :global(.refusal) { grid-column: 1 / -1 }

.request :global(input) { block-size: 2.75rem; font-size: 1.5rem; font-weight: 700; font-variant-numeric: tabular-nums }

@media (width >= 32rem) {
  .request :global(label) { margin-block-start: -2.25rem }
  .request :global(.refusal) { text-align: end }
  .request :global(.move) { justify-self: end; margin: 0 }
}

@media (width < 32rem) {
  .request { grid-template-columns: 1fr }
}
