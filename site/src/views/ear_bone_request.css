.request { display: grid; grid-template-columns: 1fr 9.5rem; align-items: center; gap: 0.5rem 1rem }

input { block-size: 2.75rem; font-size: 1.5rem; font-weight: 700; font-variant-numeric: tabular-nums }

@media (width >= 32rem) {
  form { margin-block-start: -2.25rem }
}

@media (width < 32rem) {
  .request { grid-template-columns: 1fr }
}
