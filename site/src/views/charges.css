.in-force { margin: 0.8rem 0.5rem 0 }
h3 { margin: 0 }
ul { list-style: none; margin: 0; padding: 0 }
li { margin: 0.3rem 0 0; overflow-wrap: anywhere }
p { color: var(--faint-ink); margin: 0 }
.link { color: var(--ink); font-weight: 600; text-align: start; white-space: normal }
.warning { color: var(--doubt) }
