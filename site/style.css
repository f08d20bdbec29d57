@import "stet/look";

@palette { color: #1d6b57; gray: warm }

:root {
  --font-heading: "Iowan Old Style", "Palatino Linotype", Palatino, Georgia, "Liberation Serif", serif;
  --felt: #14352e;
  --paper: #f8f3e7;
  --gold: #c48712;
  --hit: #1f8567;
  --miss: #c4674a;
  --rival: #6a5fc7;
}

@media (prefers-color-scheme: dark) {
  :root { --paper: #171512; --gold: #f2c14e; --hit: #4cc79f; --miss: #e08b6f; --rival: #aea5ff }
}

html, body { background: var(--paper) }
h2 { margin: 0; font: 700 1.25rem / 1.2 var(--font-heading) }

/* The pan's color, and then each tray's. */
.tint-0 { --tint: #f2c14e }
.tint-1 { --tint: #8ecdf5 }
.tint-2 { --tint: #f7a07e }
.tint-3 { --tint: #8fdfae }
.tint-4 { --tint: #c9aef7 }
.tint-5 { --tint: #f79fc4 }
.tint-6 { --tint: #6fdde0 }
.tint-7 { --tint: #cde072 }
.tint-8 { --tint: #9fadfa }

/* The key under a chart. Each chart styles its own swatches. */
.legend {
  display: flex;
  flex-wrap: wrap;
  gap: 0 1rem;
  justify-content: center;
  margin: 0;
  padding: 0;
  color: var(--muted-foreground);
  font-size: 0.75rem;
}

.legend li { display: flex; gap: 0.35rem; align-items: center; margin: 0 }
.legend li::before { content: ""; width: 1.1rem }
