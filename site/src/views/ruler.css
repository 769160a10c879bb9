.ruler {
  border-bottom: 1px solid var(--rule);
  cursor: ew-resize;
  flex: none;
  height: 2rem;
  outline-offset: -2px;
  position: relative;
  touch-action: none;
}

.tick, .handle {
  font-size: 0.78rem;
  font-variant-numeric: tabular-nums;
  position: absolute;
  translate: -50%;
  white-space: nowrap;
}

.tick { bottom: 0.3rem; color: var(--faint-ink) }

.handle {
  background: var(--ink);
  border-radius: 1rem;
  bottom: -1px;
  color: var(--paper);
  font-weight: 600;
  padding: 0.2rem 0.6rem;
}

.handle.is-away { background: var(--faint-ink) }
.is-covered { opacity: 0 }
