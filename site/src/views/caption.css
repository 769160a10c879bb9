.caption {
  align-items: start;
  border-top: 1px solid var(--rule);
  display: flex;
  gap: 0.4rem;
  padding: 0.7rem 1rem;
}

/* The height is fixed, so that the ribbons above don't jump as the cursor moves. */
.words { flex: 1; height: 5.4rem; min-width: 0; overflow-y: auto }

h3 {
  align-items: baseline;
  display: flex;
  flex-wrap: wrap;
  font-size: 1.08rem;
  gap: 0 0.6rem;
  margin: 0 0 0.15rem;
}

p { margin: 0 }
.note { color: var(--faint-ink); font-size: 1rem; font-style: italic; font-weight: 400 }
.badge { font-family: var(--font-sans) }
.trouble { color: var(--doubt) }
.trouble.is-break { color: var(--break) }

@media (max-width: 1300px) {
  .words { height: 6.7rem }
}

@media (max-width: 900px) {
  .words { height: auto; min-height: 5rem }
}
