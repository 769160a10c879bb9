.book, .leaf { display: flex; flex-direction: column; min-height: 0 }
.leaf { flex: 1; margin: 0; padding: 0 }

.toolbar {
  align-items: center;
  border-bottom: 1px solid var(--rule);
  display: flex;
  flex-wrap: wrap;
  gap: 0 1rem;
  justify-content: space-between;
  padding: 0 0.5rem 0 1rem;
}

.leaves { border: 0; box-shadow: none; margin: 0 }

.legend {
  color: var(--faint-ink);
  display: flex;
  flex-wrap: wrap;
  font-size: 0.8rem;
  gap: 0.2rem 1rem;
  list-style: none;
  margin: 0;
  padding: 0;
}

.legend li { align-items: center; display: flex; gap: 0.35rem; margin: 0 }

.sign {
  border: 1.5px solid;
  border-radius: 50%;
  display: grid;
  font-size: 0.6rem;
  font-weight: 700;
  height: 15px;
  line-height: 1;
  place-content: center;
  width: 15px;
}

.break { background: var(--break); border-color: var(--break); color: var(--paper) }
.flag { color: var(--doubt) }

.swatch {
  background: repeating-linear-gradient(135deg, #cdbb8b 0 4px, #a1803f 4px 6px);
  height: 11px;
  width: 22px;
}

.swatch.dotted { background: radial-gradient(circle, #2a3f8f 1.7px, #fbf7ee 2.2px, #cdbb8b 3px) 0 0 / 7.3px 11px }
.dashes { border-top: 2px dashed var(--break); width: 22px }

@media (max-width: 900px) {
  .legend { flex-basis: 100%; font-size: 0.72rem; gap: 0.2rem 0.45rem; order: 1; padding: 0.4rem 0 }
}
