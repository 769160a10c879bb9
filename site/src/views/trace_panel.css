.trace {
  border-top: 1px solid var(--rule);
  display: flex;
  flex: 1;
  flex-direction: column;
  margin-top: 0.5rem;
  min-height: 0;
  padding: 0.6rem 0 0 0.5rem;
}

header { align-items: center; display: flex }
h2 { flex: 1; font-size: 1.2rem; margin: 0; overflow-wrap: anywhere }
.conclusion { color: var(--sound); margin: 0 0 0.4rem }
.conclusion.has-break { color: var(--break) }
.awaiting { color: var(--doubt); margin: 0 0 0.4rem; overflow-wrap: anywhere }
.carries { color: var(--charge); margin: 0 0 0.4rem; overflow-wrap: anywhere }

ol { list-style: none; margin: 0; overflow-y: auto; padding: 0 }
.carries + ol { min-height: 9rem }
li { --tone: var(--faint-ink); margin: 0; padding-inline-start: 1.1rem; position: relative }
.is-doubtful { --tone: var(--doubt) }
.is-broken, .is-stranded { --tone: var(--break) }

/* The links hang on a line. Those that brought some of the share have a solid bead. */
li::before {
  background: var(--rule);
  content: "";
  inset: 0.9rem auto -0.9rem 4px;
  position: absolute;
  width: 2px;
}

li:last-child::before { display: none }

li::after {
  background: var(--paper);
  border: 2px solid var(--tone);
  border-radius: 50%;
  box-sizing: border-box;
  content: "";
  height: 10px;
  inset: 0.62rem auto auto 0;
  position: absolute;
  width: 10px;
}

.brings::after { background: var(--tone) }

li button {
  border-radius: var(--radius);
  cursor: pointer;
  display: grid;
  gap: 0;
  justify-content: stretch;
  overflow-wrap: anywhere;
  padding: 0.3rem 0.45rem;
  text-align: start;
  white-space: normal;
  width: 100%;
}

li button:hover, li button[aria-current="true"] { background: var(--desk) }
.deed { font-weight: 600 }
.role { color: var(--tone); font-size: 0.82rem }
