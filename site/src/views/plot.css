.plot { display: flex; flex: 1; flex-direction: column; break-inside: avoid }

.area {
  position: relative;
  flex: 1;
  min-block-size: var(--plot-height, 13rem);
  margin: 0.875rem 0.75rem 1.5rem 2.5rem;
}

svg { position: absolute; inline-size: 100%; block-size: 100%; overflow: visible }

line { stroke: var(--border) }
text { fill: var(--muted-foreground); font-size: 0.8rem }
.y-tick { text-anchor: end; dominant-baseline: middle }
.x-tick { text-anchor: middle }
.x-title { align-self: center }
