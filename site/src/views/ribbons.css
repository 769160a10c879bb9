.stripe { fill: #8a5a00; opacity: 0.33 }
.dot { fill: #2a3f8f; stroke: #fbf7ee; stroke-width: 0.9 }
.labels, .thread { pointer-events: none }
.all, .label { transition: opacity 0.25s }
.all.is-faded, .trail.is-faded { opacity: 0.2 }

/* A trace unrolls backward, as it's read. */
@media (prefers-reduced-motion: no-preference) {
  .thread { animation: unroll 0.7s ease-out }
}

@keyframes unroll { from { clip-path: inset(0 0 0 100%) } to { clip-path: inset(0) } }

text { dominant-baseline: central; stroke-linejoin: round }
.label { fill: #1f1b15; paint-order: stroke; stroke: var(--dye); stroke-width: 4px }

/* A thinner pen lets a mark pass for an accent, and a thicker one leaves a thin ribbon no marks. */
.clearing { stroke: black; stroke-width: 11px }

.upright { text-anchor: middle }

.on-paper { font-style: italic }
.label.on-paper { fill: var(--break); stroke: var(--paper); stroke-width: 5.5px }

.over-trace .label:not(.on-paper) {
  fill: var(--ink);
  stroke: var(--paper);
  stroke-opacity: 0.55;
  stroke-width: 2.5px;
}

.over-trace .label.is-faded { fill-opacity: 0.45 }
