header {
  align-items: start;
  display: flex;
  flex-wrap: wrap;
  gap: 0.5rem;
  justify-content: space-between;
  padding: 0 0.5rem 0.3rem;
}

h2 { font-size: 1.55rem; margin: 0 }
hgroup { gap: 0 }
hgroup p { margin: 0 }
.controls { align-items: end; display: flex; flex-direction: column; gap: 2px }
input { width: auto }
ul { list-style: none; margin: 0; padding: 0 }
li { margin: 0 }

.owner {
  border-radius: var(--radius);
  display: grid;
  gap: 0;
  grid-template-columns: minmax(0, 1fr);
  justify-content: stretch;
  line-height: 1.3;
  padding: 0.3rem 0.5rem;
  text-align: start;
  white-space: normal;
  width: 100%;
}

.line { align-items: center; display: flex; gap: 0.75rem; justify-content: space-between }

.name { font-weight: 500; overflow-wrap: anywhere }

/* A name wraps before a share does, since 5/24 across two lines reads as 5/2. */
.fraction { flex: none; max-width: 65% }

.name .badge { margin-inline-start: 0.2rem }
.owner .fraction, .owner small { text-align: end }
.owner small { color: var(--faint-ink); font-variant-numeric: tabular-nums }

.bar {
  background: color-mix(in srgb, var(--rule) 45%, transparent);
  border-radius: 4px;
  flex: 0 0 48%;
  height: 7px;
}

.bar span {
  background: var(--dye);
  border-radius: 4px;
  display: block;
  height: 100%;
  min-width: 2px;
  transition: width 0.2s;
}

.charge-line {
  border-inline-start: 3px dotted var(--charge);
  color: var(--charge);
  font-size: 0.85rem;
  line-height: 1.3;
  margin: 0 0.5rem 0.2rem;
  overflow-wrap: anywhere;
  padding-inline-start: 0.4rem;
}

.total {
  border-top: 3px double var(--rule);
  display: flex;
  justify-content: space-between;
  margin: 0.4rem 0.5rem 0;
  padding-top: 0.5rem;
}

.nothing { color: var(--faint-ink); padding: 0.5rem }

.paper { margin: 0.8rem 0.5rem 0.2rem }

.claims li {
  align-items: center;
  color: var(--break);
  display: flex;
  font-style: italic;
  gap: 0.75rem;
  justify-content: space-between;
  padding: 0.1rem 0.5rem;
}

.owner { cursor: pointer }

.owner:hover, .owner[aria-pressed="true"] {
  background: color-mix(in srgb, var(--dye) 24%, transparent);
}

/* Beside a trace the list keeps one height, so that the trace stays still as the cursor moves. */
@media (min-width: 901px) {
  .is-brief { flex: none; height: min(24.5rem, 48%); overflow-y: auto }
}

@media (max-width: 600px) {
  .controls { align-items: center; flex: 100%; flex-flow: row wrap; justify-content: space-between }
  .controls button { padding-inline: 0.3rem }
}
