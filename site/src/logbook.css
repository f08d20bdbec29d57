section { display: grid; grid-template-columns: minmax(0, 1fr); gap: 0.5rem }
.title { white-space: pre-wrap; overflow-wrap: anywhere }
.chutes { white-space: normal }
button + button { margin-inline-start: 0.3rem }
button[aria-pressed="true"] { background: var(--rival); color: var(--paper) }
