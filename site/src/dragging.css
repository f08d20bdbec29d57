.held { --die-body: var(--tint); filter: drop-shadow(0 2px 4px #000); pointer-events: none }
line { stroke: var(--tint); stroke-width: 3; stroke-dasharray: 1 7; stroke-linecap: round }
