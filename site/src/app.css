main {
  max-width: 96rem;
  margin-inline: auto;
  padding: 0.9rem clamp(0.75rem, 2vw, 2rem) 4rem;
}

.masthead {
  display: flex;
  flex-wrap: wrap;
  gap: 0.5rem 2rem;
  align-items: end;
  justify-content: space-between;
  margin-bottom: 1rem;
}

h1 { font-size: 1.75rem; line-height: 1.1 }

/* The board is as wide as it can be while it and its buttons fit the window's height. */
.bench {
  --board-width: clamp(24rem, (100vh - 10.5rem) * 0.8, 40rem);
  display: grid;
  grid-template: "brief machine results" auto "editor machine results" 1fr
    / 18rem minmax(0, var(--board-width)) minmax(24rem, 1fr);
  gap: 1rem 1.75rem;
  align-items: start;
  margin: 0;
  padding: 0;
}

.machine { grid-area: machine; display: grid; gap: 0.7rem }
.brief { grid-area: brief }
.editor { grid-area: editor }
.results { grid-area: results; display: grid; gap: 0.9rem; min-width: 0 }

.below { margin-top: 3rem }
