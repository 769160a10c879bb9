main {
  display: grid;
  gap: 0.75rem;
  grid-template: auto minmax(0, 1fr) auto / minmax(0, 1fr) 23rem;
  height: 100dvh;
  min-height: 36rem;
  padding: 0.8rem 1rem 0.5rem;
}

.hint {
  color: var(--faint-ink);
  font-size: 0.85rem;
  grid-column: 1 / -1;
  margin: -0.25rem 0.25rem 0;
}

aside { display: flex; flex-direction: column; overflow-y: auto; padding: 0.9rem 0.6rem }

@media (max-width: 900px) {
  main { grid-template: none / minmax(0, 1fr); height: auto; padding: 0.75rem 0.5rem }
}
