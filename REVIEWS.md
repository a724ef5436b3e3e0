# Reviews

## 2027-01-09, of commit 690753c

One small bug. No wrong vote, wrong record, lost Gazette or panic was found.

### Bug: a key that's still down steers the horse after "Ride this bill again"

- **Input.** On day 1, hold → for ten seconds. Keep it down, so that the keyboard goes on repeating
  it. With the mouse, press Pause and then "Ride this bill again". (The repeats were sent through
  Chromium's own input, and not from a real keyboard.)
- **Right answer.** The horse gallops straight up the middle until a key is pressed afresh.
  README.md and the ticket both say that the ride goes on "with no key or finger counted as held".
- **What it did.** The key counted as held from its first repeat. Within three seconds the horse had
  cut through the Noes to the right fence, and two members had dug in, with the second chance spent.
  With no repeat it stayed in the middle. A repeating ↑ likewise brings on a charge after this
  button, "Ride on" and "Start the day again". If a key that's really down should count, it's
  README.md that needs to change.

### For the owner to decide

- **The second chance closes just as a bill is seen to be lost.** With only two votes cast, the
  pause says "Too late". That lasted up to 2.7 seconds a bill, and then the button is for the next
  bill. It's README.md's open question, and the ticket has no such exception.
- **"Start the day again" doesn't ask first,** and at 320×568 with small print in force it opens
  over a corner of the Pause button. Two taps at (275, 517), half a second apart, threw away a ride
  on its fifth bill. A quicker double tap did no harm. A reload also ends a ride without asking.
- **Going back shows part of the last result.** On day 12's sixth bill, about half the House had its
  "Aye!" or "No!" from the fifth in place of its arrows. README.md allows that, and it soon passes.
- **At 320×568 the boards cover the rock** and most of its signpost, even when it's six seconds
  away. README.md names only the member's name and the leading members as covered.

### What was tried

- **The proved rules,** on 240 whole days with uneven steps. The Whip rode at random, herded, rammed
  members or blocked the last one, and used the second chance at a random moment. Every vote was for
  the side passed and stood, going back restored the reading exactly, and every record read back.
  On 200 days with the Whip hanging back, no order was met.
- **A whole day in Chromium,** with one bill ridden again. The results on the trail, both
  arrangements of the Gazette and what was saved agreed, also after sorting and a reload.
- **Saving:** two tabs finishing in turn, storage that refuses and then recovers, four kinds of
  damaged record, starting again during the seventh result, and a whole day behind the title card.
- **Controls:** Escape pressed quickly, clicks on the backdrop and the disabled button, leaving the
  tab, double taps on Pause in ten phone windows, and twelve odd values of `?day=`, up to 2^63.

Sound, paper, other browsers and a real phone weren't tried.
