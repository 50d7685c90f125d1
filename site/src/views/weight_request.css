.weighing { display: grid; grid-template-columns: 1fr auto; align-items: end; gap: 0.75rem }

input, button { block-size: 2.75rem; margin: 0 }
input { font-size: 1.5rem; font-weight: 700; font-variant-numeric: tabular-nums }
