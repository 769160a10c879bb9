/* The thin stroke covers the seams between shapes, and keeps the smallest share visible. */
.ribbon { fill: var(--dye); stroke: var(--dye); stroke-width: 0.7 }
.flow-strip { stroke-width: 0.7 }
stop { stop-color: var(--dye) }
.stripe { fill: #8a5a00; opacity: 0.33 }
.stripes, .labels { pointer-events: none }

.label {
  dominant-baseline: central;
  fill: #1f1b15;
  font-size: 12px;
  paint-order: stroke;
  stroke: var(--dye);
  stroke-linejoin: round;
  stroke-width: 4px;
}

.share { font-weight: 700 }
.upright { text-anchor: middle }
.label.on-paper { fill: var(--break); font-style: italic; stroke: var(--paper); stroke-width: 7px }
