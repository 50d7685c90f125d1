p { margin: 0 }

form :global(input) { block-size: 2.75rem; font-size: 1.5rem; font-weight: 700; font-variant-numeric: tabular-nums }
