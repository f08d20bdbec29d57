/* The board is as wide as it can be while it and its buttons fit the window's height. The page's
   width goes by the widest board, since the masthead's height depends on that width. */
main {
  --widest-board: clamp(26rem, (100vh - 9.5rem) * 0.8, 42rem);
  --board-width: clamp(26rem, (100vh - var(--masthead-height) - 6rem) * 0.8, var(--widest-board));
  max-width: max(78rem, 2 * var(--widest-board) + 22rem);
  margin-inline: auto;
  padding: 0.9rem clamp(0.75rem, 2vw, 2rem) 4rem;
}

.masthead {
  display: flex;
  flex-wrap: wrap;
  gap: 0.5rem 1rem;
  align-items: end;
  margin-bottom: 1rem;
}

/* Only the six fit beside the title. */
.masthead > :global([role="tablist"]:has(> :nth-child(7))) { order: 1; width: 100% }

hgroup { flex: 1 }
.alert { margin: 0 }
.extras { display: flex; align-items: center }
h1 { font-size: 1.75rem; line-height: 1.1 }

.bench {
  display: grid;
  grid-template: "brief machine results" auto "editor machine results" 1fr
    / 18rem minmax(0, var(--board-width)) minmax(24rem, 1fr);
  gap: 1rem 1.75rem;
  align-items: start;
  margin: 0;
  padding: 0;
}

.machine { grid-area: machine; display: grid; gap: 0.7rem }
.brief { grid-area: brief }
.editor { grid-area: editor }
.results { grid-area: results; display: grid; gap: 0.9rem; min-width: 0 }

.below { margin-top: 3rem }

/* On a tablet, the two charts go side by side under the machine. */
@media (width < 72rem) {
  .masthead > :global([role="tablist"]) { order: 1; width: 100% }

  .bench {
    grid-template: "brief machine" auto "editor machine" 1fr "results results" auto
      / 18rem minmax(0, 1fr);
  }

  .machine { width: min(100%, var(--board-width)); margin-inline: auto }
  .results { grid-template-columns: 1fr 1fr; gap: 1rem 2rem; align-items: start }
  .alert { grid-column: 1 / -1 }
}

/* This is the width at which the look shows what's narrow-only. */
@media (width <= 48rem) {
  .masthead { margin-bottom: 0.25rem }

  .phone-bar {
    position: sticky;
    top: 0;
    z-index: 5;
    display: flex;
    gap: 0.5rem;
    margin-bottom: 0.25rem;
    padding-block: 0.5rem;
    background: var(--paper);
  }

  /* Whatever is scrolled into view has to clear that bar. */
  :is(.bench, .below) :global(*) { scroll-margin-top: 5rem }
}

/* On a phone, the page reads in the order of the work: design, run, results. */
@media (width < 44rem) {
  h1 { font-size: 1.5rem }

  .bench { grid-template: "brief" "editor" "machine" "results" / minmax(0, 1fr) }
  .machine { width: 100% }
  .results { grid-template-columns: minmax(0, 1fr) }
}
