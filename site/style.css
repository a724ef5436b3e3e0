@import "stet/look";

@palette { color: #1f5c46; gray: warm }

:root {
  --font-sans: "Iowan Old Style", "Palatino Linotype", Palatino, Georgia, "Liberation Serif", serif;
  --font-heading: var(--font-sans);
  --font-size: 17px;
  --paper: #fbf3de;
  --ink: #2b2118;
  --faded-ink: #66563f;
  --aye: #1766b5;
  --no: #c4401f;
  --gold: #ffd23f;
}

.stage { position: fixed; inset: 0; overflow: hidden; color: var(--ink); user-select: none }
.stage canvas { display: block; width: 100%; height: 100%; touch-action: none }
