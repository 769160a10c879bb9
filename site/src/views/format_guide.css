.guide { color: var(--faint-ink); font-size: 0.85rem }
p, dd { margin: 0 0 0.55rem }
dl { display: block; margin: 0 }
dt { color: var(--ink); font-weight: 600 }
dd code { display: inline-block }
code { color: var(--ink); font-size: 0.76rem }
