# Reviews

## 2027-01-09, of commit 690753c

One small bug. No wrong vote, wrong record, lost Gazette or panic was found.

### Bug: a key that's still down steers the horse after "Ride this bill again"

- **Input.** On day 1, hold → for ten seconds. Keep it down, so that the keyboard goes on repeating
  it. With the mouse, press Pause and then "Ride this bill again". (The repeats were sent through
  Chromium's own input, and not from a real keyboard.)
- **Right answer.** The horse gallops straight up the middle until a key is pressed afresh.
  README.md and the ticket both say that the ride goes on "with no key or finger counted as held".
- **What it did.** The key counted as held from its first repeat. Within three seconds the horse had
  cut through the Noes to the right fence, and two members had dug in, with the second chance spent.
  With no repeat it stayed in the middle. A repeating ↑ likewise brings on a charge after this
  button, "Ride on" and "Start the day again". If a key that's really down should count, it's
  README.md that needs to change.

### For the owner to decide

- **The second chance closes just as a bill is seen to be lost.** With only two votes cast, the
  pause says "Too late". That lasted up to 2.7 seconds a bill, and then the button is for the next
  bill. It's README.md's open question, and the ticket has no such exception.
- **"Start the day again" doesn't ask first,** and at 320×568 with small print in force it opens
  over a corner of the Pause button. Two taps at (275, 517), half a second apart, threw away a ride
  on its fifth bill. A quicker double tap did no harm. A reload also ends a ride without asking.
- **Going back shows part of the last result.** On day 12's sixth bill, about half the House had its
  "Aye!" or "No!" from the fifth in place of its arrows. README.md allows that, and it soon passes.
- **At 320×568 the boards cover the rock** and most of its signpost, even when it's six seconds
  away. README.md names only the member's name and the leading members as covered.

### What was tried

- **The proved rules,** on 240 whole days with uneven steps. The Whip rode at random, herded, rammed
  members or blocked the last one, and used the second chance at a random moment. Every vote was for
  the side passed and stood, going back restored the reading exactly, and every record read back.
  On 200 days with the Whip hanging back, no order was met.
- **A whole day in Chromium,** with one bill ridden again. The results on the trail, both
  arrangements of the Gazette and what was saved agreed, also after sorting and a reload.
- **Saving:** two tabs finishing in turn, storage that refuses and then recovers, four kinds of
  damaged record, starting again during the seventh result, and a whole day behind the title card.
- **Controls:** Escape pressed quickly, clicks on the backdrop and the disabled button, leaving the
  tab, double taps on Pause in ten phone windows, and twelve odd values of `?day=`, up to 2^63.

Sound, paper, other browsers and a real phone weren't tried.

## 2027-01-09, a second review, of commit 4f257a3

This one looked at the player's own browser and its settings, at paper and at sound. It found two
bugs, which both put part of the ride out of sight. No wrong vote, wrong record, lost Gazette or
panic was found. The code hasn't changed since the first review, and its repeating key still counts.

### Bug: a phone that's zoomed in when the ride starts can't be zoomed out

- **Input.** On a touch screen of 390×760, spread two fingers on the Gazette to read it at about 1.5
  times the size, and tap "Ride the next day". The title card and "Mount up" do the same. (This was
  Chromium's emulation of a phone, and not a real one.)
- **Right answer.** The ride is all in sight, or the player can bring it back into sight. A phone
  has no Escape, so it needs the Pause button, which is also the only way to the second chance.
- **What it did.** The ride ran on, still zoomed. Pause, Mute, the gaits, the bill's title, the
  seconds to the rock and most of the Noes' figure were off the screen. Pinching at six heights,
  dragging and a double tap all left the view as it was, though the same pinch zooms the Gazette
  out. The one way out that was found is to leave the window, which opens the pause, and pinch there.

### Bug: with the browser's largest font, the clock and the Noes are off a laptop's screen

- **Input.** Set Chromium's font size to "Very large" (24 pixels), and ride day 1 in a window of
  1366×720.
- **Right answer.** The count's board is whole, with "Rock in … s" and both figures, as it is with
  the same font at 1150 and 1920 pixels wide.
- **What it did.** The board ran from 1082 to 1538, so it read only "Aye 12". The clock and the
  Noes' figure were wholly beyond the right edge, with no result showing and a third of the row
  empty, and the page doesn't scroll. Widths of 1200 and 1280 lose both too, and 1440 loses most of
  each. At "Large" (20 pixels), 1200 cuts both off, and 1280 and wider show them.

### For the owner to decide

- **Pause ignores a tap while another finger leads the horse.** The button is pressed and released,
  but Chromium sends no click for a second finger, and the ride goes on. Lifting the first finger
  beforehand works. Someone who plays with two thumbs would meet this.
- **On a device that won't save, Mute brings up a notice over the controls.** With site data
  blocked, at 320×568 and 390×760, "Your changes couldn't be saved on this device" covers the gaits,
  Mute and Pause. It was still there 35 seconds later. The next tap on Pause only dismisses it.
- **With forced colors, as in a high contrast theme, nothing shows which gait the horse is in.** All
  four names look alike. The count's row of seats goes too, though its figures stay.
- **The letter keys go by their place, and neither README.md nor the advice says so.** On a Dvorak
  layout, C does nothing and J canters. On AZERTY, the key marked W doesn't speed up. The number
  pad's ↑ does nothing either.

### What was tried

- **Frame rates.** Day 1 with no hands ends with the same seven counts and the same marked vote at
  30, 60 and 144 frames a second.
- **Winning without riding.** On days 1 to 100, each of nine ways to hold the arrow keys all day met
  no order in 700. The scripted player met 1,205 of 1,400 on days 1 to 200, and never under three in
  a day.
- **Paper.** Day 1's Gazette was printed from dark mode to A4 PDFs, by bill and by member. No column
  was cut off, the marked vote showed by member, and that table's heading repeats on its second page.
- **Sound,** by counting the tones that the page asked for in a whole day. There were none behind
  the title card, while muted or at the Gazette, and one groan for each missed order that wasn't
  muted. Nobody listened.
- **The window.** Resizing it from 1×1 to 3840×2160 with the mouse held, letting go over a button,
  clicking between the buttons and then using the keys, and leaving the page and coming Back, which
  finds the ride paused.

Other browsers, a real phone and a screen reader weren't tried.
