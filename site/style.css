@import "stet/look";

@palette { color: #1f5c46; gray: warm }

:root {
  --font-sans: "Iowan Old Style", "Palatino Linotype", Palatino, Georgia, "Liberation Serif", serif;
  --font-heading: var(--font-sans);
  --font-size: 17px;
  --paper: #fbf3de;
  --ink: #2b2118;
  --faded-ink: #66563f;
  --aye: #1766b5;
  --no: #c4401f;
  --gold: #ffd23f;
  --success-green: #24753f;
}

@media screen {
  main { min-height: 100dvh; display: flow-root; background: linear-gradient(#5c5096, #ffa468) }
}

mark { background: var(--gold); color: var(--ink); print-color-adjust: exact }

.stage { position: fixed; inset: 0; overflow: hidden; color: var(--ink); user-select: none }
.stage canvas { display: block; width: 100%; height: 100% }
.stage canvas:focus-visible { outline: none }

.paper {
  background: var(--paper);
  color: var(--ink);
  border: 2px solid var(--ink);
  border-radius: 10px;
  box-shadow: 0 4px 0 rgb(43 33 24 / 0.25);
}

.paper :where(h1, h2, h3, p, ul) { margin: 0 }

.paper button:not(.primary, [role="tab"], th *) { background: #eadcb8 }

.caption {
  color: var(--faded-ink);
  font-size: 0.75rem;
  font-weight: bold;
  letter-spacing: 0.08em;
  text-transform: uppercase;
}

.aye { color: var(--aye) }
.no { color: var(--no) }
