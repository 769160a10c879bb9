@import "stet/look";

@palette { color: #1f5c4d; gray: warm }

:root {
  --font-heading: "Iowan Old Style", "Palatino Linotype", Palatino, Georgia, "Liberation Serif", serif;
  --radius: 0.5rem;
  --paper: light-dark(#fbf7ee, #1c1a17);
  --desk: light-dark(#f1eadb, #131210);
  --rule: light-dark(#ded4bf, #38342d);
  --ink: light-dark(#2b251d, #f0e9dc);
  --faint-ink: light-dark(#6b6152, #a9a090);
  --break: light-dark(#b3261e, #ff8a7a);
  --doubt: light-dark(#8a5a00, #f0b94d);
  --sound: light-dark(#1f6b4f, #7fd1ac);
  --charge: light-dark(#2a3f8f, #a9baff);
  --secondary: light-dark(#f3eddf, #2f2b25);
}

h2, h3 { font-family: var(--font-heading) }
body { background: var(--desk); color: var(--ink) }

/* Each person has one of these dyes. None is red or amber, which are kept for breaks and doubts. */
.dye-0 { --dye: #6f9f8b }
.dye-1 { --dye: #7f9fd1 }
.dye-2 { --dye: #d1a07e }
.dye-3 { --dye: #b394c7 }
.dye-4 { --dye: #a9b96a }
.dye-5 { --dye: #63b2bd }
.dye-6 { --dye: #d99aae }
.dye-7 { --dye: #cdbb8b }
.dye-8 { --dye: #8f93cc }
.dye-9 { --dye: #86bd8a }
.dye-10 { --dye: #9db4c0 }

.sheet { background: var(--paper); border: 1px solid var(--rule); border-radius: 0.75rem }
.badge.charge { background: color-mix(in srgb, var(--charge) 14%, transparent); color: var(--charge) }
.fraction { font-variant-numeric: tabular-nums; font-weight: 600; overflow-wrap: anywhere }

.eyebrow {
  color: var(--faint-ink);
  font: 600 0.72rem var(--font-sans);
  letter-spacing: 0.07em;
  text-transform: uppercase;
}
