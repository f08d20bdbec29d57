rect {
  fill: var(--die-body, #f7f0df);
  stroke: var(--die-edge, #0005);
  stroke-width: 0.4;
}

path {
  stroke: var(--die-pips, #221c14);
  stroke-width: 1.9;
  stroke-linecap: round;
}
