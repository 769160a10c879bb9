header {
  align-items: end;
  display: flex;
  flex-wrap: wrap;
  gap: 0.5rem 1rem;
  grid-column: 1 / -1;
  justify-content: space-between;
  padding: 0 0.25rem;
}

hgroup {
  align-items: baseline;
  display: flex;
  flex: 1 1 20rem;
  flex-wrap: wrap;
  gap: 0 0.9rem;
  min-width: 0;
}

hgroup p { margin: 0 }
.eyebrow { flex-basis: 100% }
h1 { font-size: 1.9rem; line-height: 1.2; margin: 0; overflow-wrap: anywhere }
.standing { height: auto; min-height: 0 }
.facts { color: var(--faint-ink) }
.actions { display: flex; flex-wrap: wrap; gap: 0.5rem }
.actions > :global(button:not(.primary)) { background: var(--paper); border: 1px solid var(--rule) }

@media (max-width: 480px) {
  h1 { font-size: 1.6rem }
  .actions { gap: 0.35rem }
  .actions :global(button > svg) { display: none }
}
