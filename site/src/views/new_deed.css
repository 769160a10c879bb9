.new-deed { max-width: none; width: min(35rem, calc(100vw - 1.5rem)) }
h2 { font-size: 1.4rem }
form { display: grid; gap: 0.75rem; grid-template-columns: repeat(auto-fit, minmax(8.5rem, 1fr)) }
.across { grid-column: 1 / -1 }

.outcome {
  background: var(--desk);
  border-radius: var(--radius);
  min-height: 6rem;
  padding: 0.6rem 0.8rem;
}

.outcome p { margin: 0 0 0.2rem; overflow-wrap: anywhere }
.sound { color: var(--sound); font-weight: 600 }
.doubtful { color: var(--doubt); font-weight: 600 }
.passes-on { color: var(--charge) }
.refused { color: var(--break) }
