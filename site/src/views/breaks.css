.breaks { border-top: 1px solid var(--rule); margin-top: 0.9rem; padding: 0.8rem 0.5rem 0 }

h2 {
  align-items: center;
  color: var(--break);
  display: flex;
  font-size: 1.15rem;
  gap: 0.5rem;
  margin: 0;
}

h2.whole { color: var(--sound) }
article { margin-top: 0.6rem }
p { margin: 0.15rem 0 0 }
.link { color: var(--ink); font-weight: 600; text-align: start; white-space: normal }
.reason { color: var(--faint-ink); overflow-wrap: anywhere }
.not-enough { color: var(--break); overflow-wrap: anywhere }

.dependents {
  align-items: center;
  color: var(--faint-ink);
  display: flex;
  flex-wrap: wrap;
  gap: 0.3rem;
  margin-top: 0.35rem;
}

.dependents button {
  border: 1px solid;
  border-radius: 1rem;
  color: var(--doubt);
  cursor: pointer;
  font-size: 0.8rem;
  font-weight: 600;
  padding: 0.1rem 0.5rem;
  width: auto;
}

.dependents .is-break { border-style: dashed; color: var(--break) }
