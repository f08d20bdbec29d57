.controls { display: flex; flex-wrap: wrap; gap: 0.4rem; align-items: center }

button { padding-inline: 0.55rem }
.primary { min-width: 6.6rem }

p {
  flex: 1 0 6rem;
  font: 700 1.15rem var(--font-heading);
  font-variant-numeric: tabular-nums lining-nums;
  text-align: end;
  white-space: nowrap;
}

.rung { color: var(--primary-text) }

@media (width < 44rem) {
  button { flex: 1 0 auto }
  p { order: -1; flex-basis: 100%; text-align: center }
}
