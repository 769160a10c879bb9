main {
  display: grid;
  gap: 0.75rem;
  grid-template: auto minmax(0, 1fr) / minmax(0, 1fr) 23rem;
  height: 100dvh;
  min-height: 36rem;
  padding: 0.9rem 1rem 1rem;
}

.book { display: flex; flex-direction: column; min-height: 0 }
.toolbar { align-items: center; border-bottom: 1px solid var(--rule); display: flex; flex-wrap: wrap; gap: 0 1rem; min-height: 2.6rem; padding: 0 0.5rem 0 1rem }
.hint { color: var(--faint-ink); flex: 1; font-size: 0.85rem; margin: 0 }
aside { display: flex; flex-direction: column; overflow-y: auto; padding: 0.9rem 0.6rem }

@media (max-width: 900px) {
  main { grid-template: none / minmax(0, 1fr); height: auto; padding: 0.75rem 0.5rem }
}
