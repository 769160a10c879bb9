.editor {
  --code-max-height: 46vh;
  --code-min-height: 46vh;
  max-width: none;
  width: min(76rem, calc(100vw - 1.5rem));
}

h2 { font-size: 1.4rem }
.parts { display: grid; gap: 1.25rem; grid-template-columns: minmax(0, 1fr) 19rem }
.verdict { height: 7rem; margin-top: 0.6rem; overflow-y: auto }
.verdict p { margin: 0 0 0.2rem; overflow-wrap: anywhere }
.ready { color: var(--sound); font-weight: 600 }
.names { color: var(--faint-ink) }
.problem { color: var(--break) }

footer {
  background: var(--popover);
  bottom: -1.5rem;
  display: flex;
  flex-wrap: wrap;
  gap: 0.5rem;
  margin-bottom: -1.5rem;
  padding-block: 0.5rem 1.5rem;
  position: sticky;
}

.cancel { margin-inline-start: auto }

@media (max-width: 900px) {
  .editor { --code-max-height: 34vh; --code-min-height: 34vh }
  .parts { grid-template-columns: minmax(0, 1fr) }
}
