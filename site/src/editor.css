.editor { display: grid; gap: 0.5rem; min-width: 0 }
.editor > :global([role="tabpanel"]) { padding: 0; margin: 0 }

header { display: flex; align-items: center }
h2 { margin-inline-end: auto }

.tray-tabs { gap: 0 }
.tray-tabs :global([role="tab"]) { padding-inline: 0.3rem; margin: 0 }

.token {
  display: grid;
  place-items: center;
  width: 1.6rem;
  height: 1.6rem;
  border-radius: 50%;
  background: var(--tint);
  color: #221c14;
  font: 700 1rem var(--font-heading);
}

.token.flagged { outline: 2px dashed var(--destructive); outline-offset: 1px }

.tip { margin: 0.25rem 0 0; font-size: 0.75rem }
.supply { margin-bottom: 0.3rem; font-size: 0.75rem }

.exits {
  display: grid;
  grid-template-columns: 1fr repeat(6, var(--face-size, 1.9rem));
  align-items: center;
}

.exits:not(:has(:checked)) > span { color: var(--muted-foreground) }
.exits.stays { --tint: #fffdf6 }

.exits label {
  --die-body: transparent;
  --die-edge: #8889;
  --die-pips: #8886;
  position: relative;
  display: block;
  min-height: 0;
  border-radius: 0.4rem;
}

.exits label:hover { --die-body: color-mix(in srgb, var(--tint) 40%, transparent) }
.exits label:has(:checked) { --die-body: var(--tint); --die-edge: #221c14; --die-pips: #221c14 }
.exits label:has(:focus-visible) { outline: 2px solid var(--ring) }
.exits svg { display: block; width: 100%; height: auto }

.exits input {
  position: absolute;
  inset: 0;
  width: 100%;
  height: 100%;
  margin: 0;
  opacity: 0;
  cursor: pointer;
}

.tray-buttons { justify-content: space-between }

.quota-field {
  display: grid;
  grid-template-columns: auto 1fr auto;
  gap: 0.25rem 0.5rem;
  align-items: center;
  margin-top: 0.25rem;
  padding-top: 0.7rem;
  border-top: 1px solid var(--border);
}

.quota-field p { grid-column: 1 / -1 }
.quota-field input { width: 100% }

@media (pointer: coarse) {
  .exits { --face-size: 2.2rem }
}
