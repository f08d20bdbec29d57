.challenges { flex-wrap: wrap; row-gap: 0; max-width: 100% }

/* However wide their names are, eighteen take only four low rows of a laptop's window. */
.challenges:has(> :global(:nth-child(7))) > :global([role="tab"]) { min-height: 1.75rem }
.challenges > :global([aria-selected="false"]) { max-width: 17.5rem }

.challenges > :global([aria-selected="false"]) .title {
  max-height: 1lh;
  overflow: hidden;
  white-space: pre;
  text-overflow: ellipsis;
}

.title { white-space: pre-wrap; overflow-wrap: anywhere }
.picker { flex: 1; min-width: 0; font-weight: 600 }
.option { display: flex; flex-wrap: wrap; gap: 0 0.4rem; align-items: center; padding-block: 0.3rem }
.option small { width: 100%; white-space: normal }
.medal { display: inline-flex; color: var(--gold) }
.medal :global(svg) { fill: currentColor }

section {
  display: grid;
  gap: 0.3rem;
  padding: 0.7rem 0.9rem;
  border-radius: var(--radius);
  background: color-mix(in srgb, var(--gold) 15%, var(--paper));
}

.goal { font: 1.15rem / 1.25 var(--font-heading); font-variant-numeric: lining-nums }
.condition { display: flex; gap: 0.35rem; align-items: center; font-weight: 600 }
.condition + .condition { margin-top: 0 }

.best {
  display: flex;
  flex-wrap: wrap;
  gap: 0.3rem;
  align-items: center;
  justify-content: space-between;
}

.actions { display: flex; flex-wrap: wrap; margin: 0 -0.6rem -0.3rem }
.best p { margin: 0 }

details, summary { min-height: 0; margin: 0; padding: 0; border: 0; font-size: 0.82rem }
details p { margin: 0.25rem 0 0 }
