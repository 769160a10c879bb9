.chart { display: flex; flex: 1; flex-direction: column; min-height: 0; overflow: clip; position: relative; user-select: none }

.ruler { border-bottom: 1px solid var(--rule); flex: none; height: 2.1rem; position: relative }
.tick, .handle { font-size: 0.78rem; font-variant-numeric: tabular-nums; position: absolute; translate: -50%; white-space: nowrap }
.tick { bottom: 0.3rem; color: var(--faint-ink) }
.handle { background: var(--ink); border-radius: 1rem; bottom: 0; color: var(--paper); font-weight: 600; padding: 0.2rem 0.6rem }

#stage { flex: 1; min-height: 0; position: relative }
#stage > svg { height: 100%; inset: 0; position: absolute; width: 100% }
.grid { stroke: var(--rule); stroke-opacity: 0.6 }
.cursor { pointer-events: none; stroke: var(--ink); stroke-width: 1.5 }

@media (max-width: 900px) {
  #stage { flex: none; height: 22rem }
}
