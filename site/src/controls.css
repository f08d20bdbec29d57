.controls { display: flex; flex-wrap: wrap; gap: 0.4rem; align-items: center }

button { padding-inline: 0.65rem }
.primary { min-width: 7rem }

p {
  flex: 1 0 9rem;
  font: 700 1.15rem var(--font-heading);
  font-variant-numeric: tabular-nums lining-nums;
  text-align: end;
}

.rung { color: var(--primary-text) }
