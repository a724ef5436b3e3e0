.title-card {
  position: absolute;
  top: 50%;
  left: 2.5vw;
  translate: 0 -50%;
  display: grid;
  gap: 12px;
  width: min(25rem, 95vw);
  max-height: 96%;
  overflow-y: auto;
  padding: 22px 24px 16px;
}

h1 { font-size: 2.9rem; font-weight: bold; line-height: 0.95; text-align: center }
h1 small { display: block; font-size: 1.2rem; font-style: italic; font-weight: normal; letter-spacing: 0 }
.title-card .caption { text-align: center }
.title-card .primary { min-height: 48px; font-size: 1.25rem; font-weight: bold }
.premise, .advice, .keys { line-height: 1.3 }

.advice {
  display: grid;
  gap: 6px;
  margin: 0;
  padding: 10px 0;
  border-block: 3px double var(--ink);
  font-size: 0.98rem;
  list-style: none;
}

.advice li { margin: 0 }
.keys { font-size: 0.95rem }
kbd { margin-right: 2px; border-color: var(--faded-ink); background: white; color: var(--ink) }
.with-keyboard { display: block; margin-bottom: 4px }
.recess { display: grid; gap: 14px }
.recess > * { margin: 0 }

@media (hover: none) and (pointer: coarse) {
  .with-keyboard { display: none }
}

/* The card is cut down to leave the House in sight below it. The pause has all the advice. */
@media (orientation: portrait) {
  .title-card { top: 8px; left: 50%; translate: -50%; gap: 7px; padding: 12px 14px 8px }
  .title-card li:is(:nth-child(2), :nth-child(3)) { display: none }
  h1 { font-size: 2rem }
  h1 small { display: inline }
  .premise, .advice, .keys { font-size: 0.92rem }
}

@media (max-height: 520px) {
  .title-card { left: 50%; translate: -50% -50%; width: min(46rem, 95vw); gap: 6px; padding-block: 10px }
  h1 { font-size: 1.8rem }
  h1 small { display: inline }
  .advice { gap: 0; padding: 4px 0 }
}
