# Division at a Gallop

A game on a 2D canvas. A parliament of 24 meets on horseback, and votes by which side of a rock it
passes: left is Aye, and right is No. You're the Whip, with orders for each of the day's seven
bills, and no vote of your own. Ride round a group and edge it across the trail, without crowding
anyone so hard that they dig in. At dusk, the Gazette prints the new laws and who voted for them.

| To | Use |
|-|-|
| Steer | ← and →, or A and D |
| Change gait | Hold ↑ or W to speed up, and ↓ or S to slow down. Let go to keep pace with the House |
| Lead the horse | Press and drag on the trail, with a mouse or a finger |
| Pause | Escape, or the button |

A day takes about three minutes. Its number is in the address, as in `?day=12`, and the same day
always has the same bills, orders and opinions.

    stet run --watch    # serves the page, and prints its address
    stet test           # runs the tests, some of them in Chromium
    stet prove          # proves the claims
    stet release        # writes the site to site/dist

Stet's pages are experimental. This one has been tried only in Chromium.

## The rules that it keeps

**Proved,** however the player rides:

- A member's vote at a rock is cast in the first step that ends with them level with it or past it,
  for the side that they're then on. It's never cast sooner, and never changes.
- No bill is decided until all 24 have voted, and the count has each of them once.
- A bill passes if and only if 13 or more vote Aye, so a tie fails.
- The record has an entry for each decided bill. It lists each seat once, on the side that it voted
  for, and its totals are those that were counted at the rock.
- In the table of gaits, each faster one has a wider turning circle.

**Only tested:**

- Every member does reach every rock, and rides round it and not through it. Whole days of wild
  riding are compared with what a watcher at each rock would see.
- The horse's hoofprints follow the circles in that table.
- Members steer by their own opinions and by riders within eight meters. Friends follow friends,
  rivals keep apart, and anyone who's crowded too hard digs in.
- The boards, the announcements and the Gazette show the right names and figures. The canvas has
  each member's badge in its starting place, and the signpost the right way round.
- No order is met if everyone votes as they think, and a simple scripted player usually meets each.
- The keys, the pointer, touch and pausing.

Nobody has listened to the sounds or looked at a paper printout. The rest of the drawing was checked
by eye.

## Where the brief was silent

- Friends are the four members of a party, who dress alike. Each party has one rival party.
- A member who digs in ignores the Whip and their friends for six seconds, and heads for the side
  that they believe in. Other members can crowd them into it too, except in the scramble just after
  a bill is read.
- The horse won't leave the House. About 15 meters ahead or behind, it changes gait by itself.
- Leaving the window pauses the ride, and a reload starts the day again. Only muting is saved.

## The code

It's all in site/src.

| Part | Files |
|-|-|
| Votes and the record | division, ride, record |
| Movement | trail, horse, rider, temper, controls |
| The day's business | house, bills, order, agenda |
| State | game, input |
| Views | app, trail_view, hud, menus, gazette, roll_call |
| Drawing and sound | camera, paint/, cues, sound |

The page uses Stet's look, icons, dialog, tabs and data table. It leaves three parts that might have
fitted. Shortcuts runs a command for each press, and reins have to be held. Toasts time out by the
clock, and a result has to wait while the ride is paused. Tooltips attach to elements, and the
riders are only paint.
