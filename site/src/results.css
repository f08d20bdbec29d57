section { display: grid; gap: 0.35rem }

header { display: flex; gap: 1rem; align-items: end; justify-content: space-between }
dl { display: flex; gap: 1rem; margin: 0; line-height: 1.15; text-align: end }
dt { color: var(--muted-foreground); font-size: 0.72rem; font-weight: 400; white-space: nowrap }
dd { margin: 0; font-weight: 600; font-variant-numeric: tabular-nums }

.verdict {
  --tone: var(--miss);
  display: flex;
  gap: 0.8rem;
  align-items: center;
  min-height: 5.2rem;
  padding: 0.5rem 0.8rem;
  border: 1px solid var(--border);
  border-radius: var(--radius);
  background: var(--card);
}

.verdict.passed {
  --tone: var(--hit);
  border-color: var(--hit);
  background: color-mix(in srgb, var(--hit) 10%, var(--card));
}

.score { color: var(--tone); font: 700 2rem var(--font-heading); font-variant-numeric: lining-nums }
.outcome { margin-inline-end: 0.5rem }
.verdict span { display: block; color: var(--muted-foreground); font-size: 0.78rem }
