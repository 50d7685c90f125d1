.band { fill: var(--primary-text); opacity: 0.13 }
.dot { fill: var(--grade); stroke: var(--card); stroke-width: 0.75 }
.odd { fill: var(--query); stroke: var(--query); stroke-width: 7; stroke-opacity: 0.3 }
.typed { fill: none; stroke: var(--foreground); stroke-width: 2.5 }
