svg {
  display: block;
  width: 100%;
  fill: var(--muted-foreground);
  font-size: 11px;
  text-anchor: middle;
}

.window { fill: var(--gold); opacity: 0.17 }
.window-label { fill: var(--foreground); font-weight: 600 }
.rule { stroke: var(--foreground); stroke-opacity: 0.1 }
.amount { text-anchor: end }
