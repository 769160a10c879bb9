.pins { flex: none; height: 2.9rem; position: relative }

.pin {
  --tone: var(--faint-ink);
  align-items: center;
  background: none;
  cursor: pointer;
  display: flex;
  flex-direction: column;
  gap: 1px;
  height: 2.6rem;
  justify-content: start;
  min-width: 0;
  overflow: visible;
  padding: 0;
  position: absolute;
  translate: -50%;
}

.pin.has-flag { --tone: var(--doubt) }
.pin.has-break { --tone: var(--break) }
.pin.is-charge, .pin.is-release { --tone: var(--charge) }

.head {
  background: var(--paper);
  border: 2px solid var(--tone);
  border-radius: 1rem;
  color: var(--tone);
  display: grid;
  flex: none;
  font-size: 0.68rem;
  font-weight: 700;
  height: 12px;
  line-height: 1;
  margin: 4px 0;
  place-content: center;
  width: 12px;
}

.has-flag .head, .has-break .head, .head.crowd { height: 20px; margin: 0; width: 20px }
.head.crowd { cursor: zoom-in; white-space: nowrap; width: 100% }

/* A break that's the first of its line is solid, and one that follows from it is hollow. */
.has-break:not(.has-flag) .head:not(.crowd) { background: var(--tone); color: var(--paper) }

/* A charge is a solid square, and its release is a hollow one. */
.is-charge .head, .is-release .head { border-radius: 2px }
.is-charge .head { background: var(--tone) }

.is-current .head, .pin:hover .head { outline: 2px solid var(--ink); outline-offset: 1px }
.tag { color: var(--tone); font-size: 0.7rem; margin-top: 2px; white-space: nowrap }

/* This shows which part of the history is in sight, as a scroll bar would. */
.shown {
  background: var(--faint-ink);
  border-radius: 2px;
  bottom: 0;
  height: 3px;
  min-width: 8px;
  position: absolute;
}

.is-faded { opacity: 0.3 }
