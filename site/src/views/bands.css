/* The thin stroke covers the seams between shapes, and keeps the smallest share visible. */
.ribbon, .passing { cursor: pointer; stroke-width: 0.7 }
.ribbon { fill: var(--dye); stroke: var(--dye) }
.ribbon:hover { filter: brightness(1.07) }
stop { stop-color: var(--dye) }
.stripes, .dots { pointer-events: none }
