.report, .summary { display: grid; align-items: start; gap: 1rem; min-inline-size: 0 }

.stats { grid-template-columns: repeat(auto-fit, minmax(8.25rem, 1fr)); gap: 0.75rem 1.25rem }
.stats dd { font-size: 1.6rem }

.working { display: grid; gap: 0.375rem; margin: 0; padding: 0.75rem 0 0; border-block-start: 1px solid var(--border) }
.working li { display: grid; grid-template-columns: 6rem 1fr; margin: 0 }
.sum { color: var(--muted-foreground) }
.sum strong { color: var(--foreground) }

@media screen and (width >= 62rem) {
  .report { grid-template-columns: 4fr 3fr }
  .summary { --plot-height: 20rem }
}
