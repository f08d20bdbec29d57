.bar { fill: var(--miss) }
.bar.on-time { fill: var(--hit) }
.bar:hover { fill: var(--foreground) }

polyline { fill: none; stroke-width: 1.3; stroke-linejoin: round; pointer-events: none }
.exact { stroke: var(--foreground) }
.rival { stroke: var(--rival); stroke-width: 1.8; stroke-dasharray: 4 3 }

.key-trials::before { height: 0.6rem; background: linear-gradient(90deg, var(--hit) 50%, var(--miss) 0) }
.key-exact::before { border-top: 1.5px solid var(--foreground) }
.key-rival::before { border-top: 2px dashed var(--rival) }

details, summary { min-height: 0; margin: 0; padding: 0; border: 0; font-size: 0.75rem }
summary { width: fit-content; margin-inline: auto }
details p { margin: 0; text-align: center }
.captions { columns: 7.5rem; margin: 0.25rem 0; padding: 0; list-style: none }
.captions li { margin: 0; break-inside: avoid }
