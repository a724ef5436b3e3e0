.title-card, .pause-dialog { display: flex; flex-direction: column }
.title-card > *, .pause-dialog > * { flex: none }

/* A shadow shows at an edge that has more beyond it. Paper that scrolls with the text covers it. */
.title-card > .briefing, .pause-dialog > .briefing {
  flex: 0 1 auto;
  display: grid;
  gap: inherit;
  min-height: 3rem;
  overflow-y: auto;
  background:
    linear-gradient(var(--paper) 50%, transparent) top / 100% 24px no-repeat local,
    linear-gradient(transparent, var(--paper) 50%) bottom / 100% 24px no-repeat local,
    linear-gradient(rgb(43 33 24 / 0.3), transparent) 0 1px / 100% 10px no-repeat,
    linear-gradient(transparent, rgb(43 33 24 / 0.3)) 0 calc(100% - 1px) / 100% 10px no-repeat;
}

.title-card {
  position: absolute;
  top: 50%;
  left: 2.5vw;
  translate: 0 -50%;
  gap: 12px;
  width: min(25rem, 95vw);
  max-height: 96%;
  overflow-y: auto;
  padding: 22px 24px 16px;
}

h1 { font-size: 2.9rem; font-weight: bold; line-height: 0.95; text-align: center }
h1 small { display: block; font-size: 1.2rem; font-style: italic; font-weight: normal; letter-spacing: 0 }
.title-card .caption { text-align: center }
.title-card button { white-space: normal }
.title-card .primary { min-height: 48px; font-size: 1.25rem; font-weight: bold }
.premise, .small-print, .in-force-explained, .advice, .keys { line-height: 1.3 }

.advice {
  display: grid;
  gap: 6px;
  margin: 0;
  padding: 10px 0;
  border-block: 3px double var(--ink);
  font-size: 0.98rem;
  list-style: none;
}

.in-force-explained ul { padding: 0; font-size: 0.98rem; list-style: none }
.in-force-explained li { margin: 4px 0 0 }
.advice li { margin: 0 }
.keys { font-size: 0.95rem }
kbd { margin-right: 2px; border-color: var(--faded-ink); background: white; color: var(--ink) }
.with-keyboard { display: block; margin-bottom: 4px }

/* This is wide enough for the three buttons to share a line. */
.pause-dialog { gap: 14px; width: 30rem }
.pause-dialog > * { margin: 0 }
.pause-dialog .row { --gap: 6px }
.pause-dialog button { flex: auto }
.refusal { color: var(--faded-ink); font-size: 0.85rem; line-height: 1.2; text-align: center }

/* A second tap on Pause mustn't reach a button here. So if there isn't room for that at the pause's
   side, it stays above. 30em is its width, and 74px is --pause-clearance, from tools.css. */
@media (max-width: calc(30em + 2 * 74px)) {
  .pause-dialog { bottom: var(--pause-clearance); max-height: calc(100% - var(--pause-clearance) - 6px) }
  .pause-dialog > .briefing { min-height: 48px }
}

/* A touch screen has no keys to explain. */
@media (hover: none) and (pointer: coarse) {
  .with-keyboard { display: none }
}

/* On a laptop, a heading of one line leaves room for all the text. */
@media (max-height: 840px) {
  .title-card { gap: 8px; padding: 16px 24px 12px }
  h1 { font-size: 2.2rem }
  h1 small { display: inline }
}

/* The card is kept small and high, to leave what it can of the House in sight below it. */
@media (orientation: portrait) {
  .title-card { top: 8px; left: 50%; translate: -50%; gap: 7px; padding: 12px 14px 8px }
  h1 { font-size: 2rem }
  h1 small { display: inline }
  .premise, .small-print, .in-force-explained ul, .advice, .keys { font-size: 0.92rem }
}

/* In a low window the card spreads sideways, and both menus are packed closer. */
@media (max-height: 520px) {
  .title-card { top: 50%; left: 50%; translate: -50% -50%; width: min(46rem, 95vw); gap: 6px; padding: 10px 14px }
  .pause-dialog { gap: 6px; padding: 8px 14px }
  h1 { font-size: 1.8rem }
  h1 small { display: inline }
  .advice { gap: 0; padding: 4px 0 }
}

/* The card's last line and the pause's buttons would wrap, and take room from the advice. */
@media (max-width: 359px) {
  .title-card .caption { letter-spacing: 0 }
  .pause-dialog { max-width: calc(100% - 6px); padding-inline: 14px }
}
