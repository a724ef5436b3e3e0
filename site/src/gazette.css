.gazette {
  display: grid;
  grid-template-columns: minmax(0, 1fr);
  gap: 28px;
  width: min(66rem, 100% - 16px);
  margin: 2vw auto;
  padding: clamp(14px, 3vw, 40px);
  line-height: 1.35;
}

.masthead { display: grid; gap: 14px; text-align: center }
.masthead .row { justify-content: center }
.unkept { font-style: italic }
h1 { font-size: clamp(2.2rem, 6.5vw, 4.2rem); font-weight: bold; line-height: 1.05; outline: none }
h2 { font-size: 1.7rem; font-weight: bold; text-align: center }
h3 { font-size: 1.25rem; font-weight: bold }
dl { display: flex; gap: 8px; margin: 0; padding: 12px 0; border-block: 4px double }
dl div { flex: 1; display: grid; align-content: space-between }
dd { margin: 0; font-size: clamp(1.1rem, 3vw, 1.8rem); font-weight: bold }
ul { padding: 0; list-style: none }
li { margin: 0 }
.gazette .key { margin-block: 4px 12px; color: var(--faded-ink); text-align: center }

.laws { text-align: center }
.laws ul { display: flex; flex-wrap: wrap; justify-content: center; gap: 12px; margin-top: 12px }
.laws li { flex: 0 1 19rem; padding: 12px 16px; border: 1px solid #cdbb92; background: #fffbef }
.laws li p { font-size: 1.25rem; font-style: italic; text-wrap: balance }

.division {
  display: grid;
  grid-template-columns: repeat(3, 1fr);
  gap: 12px 24px;
  padding-block: 16px;
  break-inside: avoid;
}

.division + .division { border-top: 1px solid #cdbb92 }
.verdict { font-size: 1.15rem; font-weight: bold }
.division :is(.orders, .small-print, .in-force) { margin-top: 6px; font-size: 0.9rem }
.orders.met b { color: var(--success-green) }
.voters h4 { margin: 0 0 6px; border-bottom: 3px solid; color: inherit; font-weight: bold }
.voters ul { columns: 8rem; column-gap: 8px; color: var(--ink); font-size: 0.92rem }

.gazette :global(tr) { --row-background: var(--paper) }
.gazette :global(th) { padding-block: 6px; background: var(--paper) }
.gazette :global(th), .gazette :global(th *), .gazette :global(td) { white-space: normal }

@media screen and (max-width: 720px) {
  .division { grid-template-columns: 1fr 1fr; column-gap: 14px }
  .division header { grid-column: 1 / -1 }
}

@media print {
  .gazette { display: block; border: none; box-shadow: none }
  .masthead .row, .unkept, .gazette :global([role="tablist"]) { display: none }
  .laws { margin-block: 20px }

  /* Paper can't scroll, so the table's ten columns have to fit across it. */
  .gazette :global(th), .gazette :global(th *), .gazette :global(td) { font-size: 0.72rem }
}
