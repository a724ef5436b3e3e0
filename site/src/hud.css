/* Sizes here go by --letter in place of rem. It follows the browser's font, but past 16 pixels only
   as far as --room, which each layout sets. The foot of the window has no room to spare. */
.boards, .gaits, .in-force {
  --room: 16px;
  --letter: min(1rem, max(16px, var(--room)));
  position: absolute;
  pointer-events: none;
  font-size: clamp(var(--font-size), var(--letter), 1em);
  line-height: 1.25;
}

.caption { font-size: calc(0.75 * var(--letter)) }

/* The bill is on the left and the count on the right, with the result between them. */
.boards {
  --room: min(100vw / 66, 100dvh / 32);
  inset: 14px 14px auto;
  display: grid;
  grid-template-columns: 1fr auto 1fr;
  align-items: start;
  gap: 6px;
}

.boards section { display: grid; gap: 4px; padding: 10px 14px 12px }

header {
  display: flex;
  justify-content: space-between;
  align-items: center;
  min-height: calc(1.3 * var(--letter));
}

h2 { font-size: calc(1.4 * var(--letter)); font-weight: bold }
.law { font-style: italic }

.bill { width: min(23 * var(--letter), 42vw) }
.small-print { font-size: calc(0.9 * var(--letter)) }

.order {
  margin-top: 4px;
  padding: 6px 10px;
  border-radius: 6px;
  background: var(--gold);
  font-size: calc(1.1 * var(--letter));
}

.score { display: flex; gap: 3px }

.score i {
  width: 17px;
  height: 17px;
  border-radius: 50%;
  background: #e0d3b3;
  color: white;
  font: bold 12px/17px sans-serif;
  text-align: center;
}

.score .missed, .outcome { background: var(--faded-ink) }
.score .met, .outcome.met { background: var(--success-green) }

.count { grid-area: 1 / 3; justify-self: end; width: min(19 * var(--letter), 36vw) }
.clock { padding-inline: 6px; border-radius: 4px; white-space: nowrap }
.clock.is-close { background: var(--ink); color: var(--gold) }
.figures { display: flex; justify-content: space-between; font-size: calc(1.2 * var(--letter)) }
.figures b { font-size: calc(2.5 * var(--letter)); line-height: 1; font-variant-numeric: lining-nums tabular-nums }

.benches { display: flex; gap: 2px }
.benches i { flex: 1; height: 16px; border-radius: 3px; background: #e0d3b3 }
.benches :is(.aye, .no) { background: currentColor }
/* The gap marks half the House. */
.benches i:nth-child(12) { margin-right: 7px }

.announcer { grid-area: 1 / 2; width: calc(21 * var(--letter)) }
.announcement { display: grid; gap: 3px; justify-items: center; padding: 10px 14px; text-align: center }
.announcement h2 { font-size: calc(1.8 * var(--letter)) }
.change { font-weight: bold }
.outcome { padding: 2px 12px; border-radius: 1em; color: white; font-weight: bold }

/* tools.css has the measures of the window's foot. */
.gaits {
  left: var(--foot-margin);
  bottom: var(--foot-margin);
  display: flex;
  margin: 0;
  padding: 4px;
  list-style: none;
}

.gaits li { margin: 0; padding: 6px 9px; border-radius: 6px }
.gaits [aria-current="true"] { background: var(--ink); color: var(--gold) }

/* This sits between the gaits and the buttons, where the camera never puts a rider. --gaits-room
   is the width of the gaits, with a gap after them. */
.in-force {
  --gaits-room: 260px;
  left: calc(var(--foot-margin) + var(--gaits-room));
  right: calc(var(--tools-reach) + 6px);
  bottom: var(--foot-margin);
  display: flex;
  flex-wrap: wrap;
  justify-content: center;
  align-items: baseline;
  gap: 0 0.9em;
  width: fit-content;
  margin-inline: auto;
  padding: 10px 14px;
}

@media (prefers-reduced-motion: no-preference) {
  .announcement, .order, .in-force b { animation: arrive 0.45s cubic-bezier(0.3, 1.6, 0.5, 1) }
}

@keyframes arrive {
  from { scale: 0.6; opacity: 0 }
}

/* The layouts for smaller windows follow. hud.tests and test/fonts.py try either side of each. */

/* With no room between the boards, the result covers the count while the House regroups. */
@media (max-width: 1150px) {
  .boards { --room: min(100vw / 38, 100dvh / 32); grid-template-columns: auto minmax(0, 1fr) }
  .count, .announcer { grid-area: 1 / 2; justify-self: end; max-width: 100% }
}

/* What's in force is set smaller, so that six pieces still fit in the window's foot. */
@media (max-width: 960px) {
  .in-force { padding: 2px 6px; font-size: calc(0.8 * var(--letter)); line-height: 1.15 }
  .in-force .caption { font-size: calc(0.6 * var(--letter)); letter-spacing: 0 }
}

/* On a phone, the boards and the gaits are set smaller and closer, to leave the trail in sight. */
@media (max-width: 600px), (max-height: 520px) {
  .boards { --room: min(100vw / 30, 100dvh / 20); inset: 6px 6px auto }
  .boards section { gap: 1px; padding: 5px 10px 7px }
  h2 { font-size: calc(1.1 * var(--letter)) }
  .announcement h2 { font-size: calc(1.3 * var(--letter)) }
  .law, .order, .gaits { font-size: calc(0.9 * var(--letter)) }
  .small-print, .change { font-size: calc(0.8 * var(--letter)); line-height: 1.1 }
  .in-force { --gaits-room: 232px }
  .order { padding-block: 3px }
  .figures b { font-size: calc(1.5 * var(--letter)) }
  .benches i { height: 9px }
  .bill { width: calc(15 * var(--letter)) }
  .count, .announcer { width: calc(16 * var(--letter)) }
  .announcement { gap: 0; padding-block: 5px }
  .count .caption { letter-spacing: 0 }
}

/* With no room for the boards side by side, the count goes under the bill. */
@media (max-width: 600px) and (orientation: portrait), (max-width: 430px) {
  .boards { --room: min(100vw / 20, 100dvh / 42); grid-template-columns: minmax(0, 1fr) }
  .bill, .count, .announcer { width: 100% }
  .count, .announcer { grid-area: 2 / 1 }
}

/* With no room between the gaits and the buttons, what's in force is a thin strip above them. That
   comes sooner in a taller window, where the gaits have their full size. */
@media (max-width: 559px), (max-width: 620px) and (min-height: 521px) {
  .in-force {
    inset: auto 2px calc(var(--foot-height) + 1px);
    column-gap: 0.55em;
    padding-block: 0;
    border-width: 1px;
    box-shadow: none;
  }
}

/* In a low window the stacked boards are shrunk, or they would reach the foot. */
@media (max-width: 430px) and (max-height: 400px) {
  .boards { zoom: 0.8 }
}

/* On the narrowest phones, this keeps the strip to one line, and the gaits clear of Mute. */
@media (max-width: 359px) {
  .in-force { font-size: calc(0.7 * var(--letter)) }
  .gaits li { padding-inline: 4px }
}
