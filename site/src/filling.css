section { display: grid; gap: 0.2rem }

header { display: flex; flex-wrap: wrap; gap: 0 1rem; align-items: center; justify-content: space-between }
label { font-size: 0.82rem }

polyline { fill: none; stroke-linejoin: round; stroke-linecap: round }
.band { fill: var(--hit); opacity: 0.22 }
.average { stroke: var(--hit); stroke-width: 1.5 }
.trace { stroke: var(--foreground); stroke-width: 2 }

.bell-line { stroke: var(--gold); stroke-width: 1.8 }

.bell-label {
  fill: var(--foreground);
  stroke: var(--paper);
  stroke-width: 4;
  paint-order: stroke;
  text-anchor: start;
}

.key-trace::before { border-top: 2px solid var(--foreground) }
.key-average::before { border-top: 2px solid var(--hit) }
.key-band::before { height: 0.6rem; background: var(--hit); opacity: 0.22 }

.crossing { font-size: 0.82rem }
