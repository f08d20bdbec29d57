.bar { fill: var(--miss) }
.bar.on-time { fill: var(--hit) }
.bar:hover { fill: var(--foreground) }

polyline { fill: none; stroke-width: 1.3; stroke-linejoin: round; pointer-events: none }
.exact { stroke: var(--foreground) }
.rival { stroke: var(--rival); stroke-width: 1.8; stroke-dasharray: 4 3 }

.key-trials::before { height: 0.6rem; background: linear-gradient(90deg, var(--hit) 50%, var(--miss) 0) }
.key-exact::before { border-top: 1.5px solid var(--foreground) }
.key-rival::before { border-top: 2px dashed var(--rival) }
