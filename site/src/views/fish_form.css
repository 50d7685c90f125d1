.entry { display: grid; grid-template-columns: 1fr 1fr auto; align-items: end; gap: 0 0.75rem }
.entry.lengths-only { grid-template-columns: 1fr auto auto }

/* A refusal goes in a second row, so that it moves neither field nor the button. */
.entry :global(.figure) { grid-row: span 2; grid-template-rows: subgrid; align-self: stretch }

.entry :global(input), .entry button { block-size: 3.5rem; margin: 0 }
.entry :global(input) { font-size: 1.9rem; font-weight: 650; font-variant-numeric: tabular-nums }
.entry button { align-self: end; padding-inline: 1.25rem; font-size: 1.05rem }
.entry .times { inline-size: 3.5rem; padding: 0; font-size: 1.9rem }

/* A disabled control would swallow a click that the open question has to hear. */
.entry :global(:disabled) { pointer-events: none }

@media (width < 32rem) {
  .entry { grid-template-columns: 1fr 1fr }
  .entry.lengths-only { grid-template-columns: 1fr auto }
  .entry .primary { grid-column: 1 / -1; inline-size: 100%; block-size: 3rem; margin-block-start: 0.75rem }
}
