rect { fill: var(--grade); stroke: var(--card); stroke-width: 0.75 }
.bar:hover { opacity: 0.75 }
