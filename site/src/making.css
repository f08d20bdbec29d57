.numbers { display: grid; grid-auto-flow: column; grid-auto-columns: minmax(0, 1fr); gap: 0.75rem }
.question { display: grid; gap: 0.25rem; align-content: start }
.question input { width: 100%; min-width: 0 }
