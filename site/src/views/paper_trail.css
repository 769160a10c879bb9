.paper-trail { pointer-events: none }
path { fill: none; stroke: var(--break); stroke-dasharray: 4 3; stroke-width: 1.6 }
circle { fill: var(--break); stroke: var(--paper); stroke-width: 2 }
.cross { stroke: var(--paper); stroke-dasharray: none; stroke-linecap: round; stroke-width: 2.2 }
.follows circle { fill: var(--paper); stroke: var(--break); stroke-width: 1.5 }
.follows .cross { stroke: var(--break); stroke-width: 1.5 }
