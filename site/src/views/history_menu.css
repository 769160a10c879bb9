.choice { display: grid; padding: 0.2rem 0 }
.choice small { color: var(--faint-ink) }
