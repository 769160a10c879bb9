.caution { color: var(--doubt); margin: 0 0 0.2rem; overflow-wrap: anywhere }
