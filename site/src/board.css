#board {
  display: block;
  width: 100%;
  user-select: none;
}

text { text-anchor: middle; fill: #f7f0df }
.name { font: 700 18px var(--font-heading); fill: var(--tint) }
.pan .name { font-size: 15px }
.count { font-size: 14px; font-weight: 600; font-variant-numeric: tabular-nums }
.quota { font-size: 11px; opacity: 0.8 }

.shelf {
  fill: color-mix(in srgb, var(--tint) 9%, #0b1f1b);
  stroke: color-mix(in srgb, var(--tint) 65%, var(--felt));
  stroke-width: 1.5;
}

.socket { fill: #0004; stroke: var(--tint); stroke-opacity: 0.35; stroke-width: 0.8 }

.pipe { fill: none; stroke-linejoin: round }
.wall { stroke: color-mix(in srgb, var(--tint) 75%, var(--felt)) }
.bore { stroke: color-mix(in srgb, var(--tint) 22%, var(--felt)) }

/* A chute's faces are stenciled, so that nobody takes them for dice. */
.pipe-label { --die-body: #0b1f1b; --die-edge: var(--tint); --die-pips: var(--tint) }
.arrow { fill: none; stroke: var(--tint); stroke-width: 2; stroke-linecap: round }

.tray { cursor: pointer }
.exit { --die-body: var(--tint); cursor: grab }
.exit:hover { filter: brightness(1.25) }
.exit.stays { --die-body: #ffffff0d; --die-edge: #fff4; --die-pips: #fff8 }

#dice { pointer-events: none }

.selected .shelf { stroke: var(--tint); stroke-width: 3 }
.dead-end .shelf { fill: #38191a; stroke: #ff7a6b; stroke-dasharray: 7 4 }
#board .shelf.targeted { stroke: white; stroke-width: 4 }
.flag path { fill: #c9372a; stroke: #ffd9d3; stroke-width: 1 }
.flag text { font-size: 11px; font-weight: 700; fill: white }
.traveling { --die-body: var(--tint) }
