.board { display: block; inline-size: 100% }
.plank { fill: light-dark(#f1e8d5, #2b2a24) }
.headboard { fill: light-dark(#a98c5b, #6d5d3f) }

text { fill: light-dark(#6b5a39, #bfb08e); font-size: 12px; text-anchor: middle }
line { stroke: light-dark(#8d7a52, #8d8163) }
.reading { stroke: var(--primary-text); stroke-dasharray: 4 3 }

.fin { fill: #6c8794; opacity: 0.9 }
.belly { fill: #e2eaee; stroke: #5d7785; stroke-width: 0.35 }
.back { fill: #7f9aa8 }
.detail { fill: none; stroke: #33495a; stroke-width: 0.45; stroke-linecap: round }
.eye { fill: #f6edc8; stroke: #33495a; stroke-width: 0.3 }

@media (width < 32rem) {
  text { font-size: 18px }
}
