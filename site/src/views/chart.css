.chart {
  display: flex;
  flex: 1;
  flex-direction: column;
  min-height: 0;
  overflow: clip;
  position: relative;
  user-select: none;
}

#stage { flex: 1; min-height: 0; outline-offset: -2px; position: relative; touch-action: pan-y }
#stage.is-zoomed { cursor: grab }
#stage > svg { height: 100%; inset: 0; position: absolute; width: 100% }
.grid { stroke: var(--rule); stroke-opacity: 0.6 }
.cursor { pointer-events: none; stroke: var(--ink); stroke-width: 1.5 }

@media (max-width: 900px) {
  #stage { flex: none; height: 22rem }
}
