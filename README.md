# Division at a Gallop

This is a game on a 2D canvas. A parliament of 24 meets on horseback, and votes by which side of a
rock it passes: left is Aye, and right is No. You're the Whip, with orders for each of the day's
seven bills, and no vote of your own. Ride round a group and edge it across the trail, without
crowding anyone so hard that they dig in. At dusk, the Gazette prints the laws and who voted for
them.

## Running it

    stet run --watch    # serves the page, and prints its address
    stet test           # runs the tests, most of the page's in Chromium
    stet test --scripts # also runs those in test/, which need Python 3.10
    stet prove          # proves the claims
    stet accept         # records a change to what's saved, in saved/
    stet release        # writes the site to site/dist

## Playing it

A day takes about three minutes. Its number is in the address, as in `?day=12`, and the same day
always has the same bills, small print, orders and opinions.

| To | Use |
|-|-|
| Steer | ← and →, or A and D |
| Change gait | Hold ↑ or W to speed up, and ↓ or S to slow down. Let go to keep pace with the House |
| Canter | Hold C |
| Lead the horse | Press and drag on the trail, with a mouse or a finger |
| Pause | Escape, or the button |
| Take your second chance | "Ride this bill again", in the pause |

For example, open day 1, press "Mount up" and touch nothing. Your orders are to pass the Sheep
Census Bill, but the House is split evenly, so it fails at the first rock. This does that without a
window:

    stet eval site/src/app.stet 'tab = open_tab("/?day=1"); tab.set_frame_rate(4);
      tab.click("Mount up"); wait(29s); tab.texts(css(".announcement h2, .outcome"))'

It prints what the page shows, and answers `["Failed on a tie, 12–12", "× Orders missed"]`. To win,
edge one of the Noes to the left.

## The rules

A rule that's marked **Proved** holds however the player rides. The proofs cover the ride and its
record, and not what the page draws or prints, its keys, buttons and clock, or the browser's
storage. Every other rule is only tested, as far as "How it's checked" says.

### Votes

- **Proved:** A member votes at the moment that they reach a rock, for the side that they rode past
  on, wherever the rock stands. They pass clear of its island, and the vote never changes.
- **Proved:** Nobody can hold up a vote. Until past the last rock, every member rides on at 4.9
  meters a second or more.
- **Proved:** A bill is decided as soon as all 24 have voted, and no sooner, with each counted once.
  It passes if 13 or more vote Aye, so a tie fails. The ride isn't over until all seven are decided.
- **Proved:** The forecast counts the votes that are cast, and everyone else by the side they're on.
- No order is met if everyone votes as they think, under any small print.

### Members

- **Proved:** The members, the Whip's horse and its dotted guide stay between the fences, and never
  change sides within 13 meters of a rock.
- **Proved:** Each member holds their own opinion of the bill on the board. Friends are the four
  members of a party, each party has one rival party, and both feelings are mutual.
- Members steer by their own opinions and by the riders within eight meters, and neither a seat nor
  a side is favored. Friends dress alike and follow each other, and rivals keep apart.
- **Proved:** A Whip who stays within 0.8 meters makes a member dig in within half a second, even in
  the scramble after a bill is read. A member gets no nearer to digging in while everyone else,
  including the Whip, is more than five meters away across the trail or along it.
- **Proved:** Digging in lasts six seconds, or ten if it starts under Sulks, even if a new bill is
  read or the small print changes.
- A member who has dug in ignores the Whip and their friends, and heads for the side that they
  believe in. Other members can crowd them into it too, except in the scramble.

### The horse

- **Proved:** Each faster gait has a wider turning circle, in Mud or out of it. The horse's heading
  never turns faster than its gait's circle allows, and it never skips a gait.
- Its hoofprints follow its heading, even while it changes gait. But fences and islands push it
  aside at no cost, and can do that more sharply than its gait could turn it.
- The dotted guide shows the turning circle, as far as the horse could follow it. Each arm ends at
  the sharpest heading that any control gives, about 40°, or where the horse would first brush a
  fence or an island.
- The horse won't leave the House. About 15 meters ahead or behind it settles into a gallop, and it
  goes no further than about 17. A gallop on a slant loses ground, so a horse that's steered there
  charges now and then. With a key held, that's less than one change of gait a second.
- **Proved,** provided that the ride tells the horse truly what's asked and where the House is:
  Within 11 meters of the House's middle, or when it's ridden back, it changes toward the gait
  that's asked as soon as it can. More than 15 meters ahead it never breaks into a charge, and that
  far behind it never slows to a canter or a trot. Once it has settled into a straight gallop there,
  it keeps to that until it's steered, ridden back or within 13.5 meters.

### Small print

Each of the first six bills carries one piece of small print. Day 1 has Long Whip, Fog, Mud,
Boundary, Free Vote and Repeal, in that sequence. Any other day's number settles its six pieces,
with none twice and no Repeal on the first two bills. It also shuffles the second to sixth orders,
each with its own head count.

| Piece | While it's in force |
|-|-|
| Long Whip | Members edge away from the Whip within 8 meters, in place of 6. It has no effect on crowding |
| Fog | A member's badge shows only within the Whip's reach, since even its color would give their arrows away |
| Mud | **Proved:** Every gait's turning circle is half as wide again |
| Boundary | **Proved:** Later rocks stand 3 meters right of the middle, in place of on it. Votes and the forecast go by that line |
| Free Vote | **Proved:** On each later bill, just one Aye and one No change their minds, with one arrow each. Neither is the member to be persuaded |
| Sulks | Digging in lasts longer, as "Members" says |
| Repeal | **Proved:** It ends all small print, and doesn't stay in force itself |

- **Proved:** A piece is in force just when a bill has been decided and passed with it in that ride,
  whatever the orders were, and no Repeal has passed since. So every ride starts with none, and
  pieces work together.
- **Proved:** A rock that any member has reached never moves. This relies on a check below.
- Under Boundary, members ride as far from the moved line as they did from the middle, so the Noes
  have less room. The dashed line changes over at the far end of the island that's just been passed.
- A rebel in a Free Vote still follows their friends, who draw about one in fifteen back across the
  line with no help from the Whip. The Gazette marks that vote.
- The bill's board gives its small print. What's in force is named on screen throughout, and the
  pause explains it. A result says what came into force or was repealed, or that there was nothing
  to repeal, and says nothing of small print that failed.

### The second chance

- **Proved:** It's available just when it hasn't been used in that ride, and nobody has voted on the
  bill on the board. Every new ride has just one.
- So the button is disabled once it's been used, for the two seconds or so from a bill's first vote
  until the next is read, and while the seventh result shows. The pause then says why, and a refusal
  doesn't spend the chance.
- **Proved:** It puts the members, their tempers, the horse and the time to the rock back as they
  were when that bill was read. It changes no vote, bill, order, opinion, rock or small print.
- **Proved:** Nothing else takes a member back. That one jump is the only exception to the rules on
  how horses move and tempers change.
- The ride goes on at once. The previous result isn't shown or sounded again, though members who are
  back beside its island still have their calls over them. The Gazette says nothing of it.

### The Gazette

- **Proved:** A ride has a whole record just when all seven bills are decided, and it bears that
  ride's day. Each bill is recorded with its own small print and order, and what was in force.
- **Proved:** Each member is listed once, on the side that they voted for, and the totals are those
  that were counted at the rock. A vote is marked just when it went against the member's opinion, as
  any Free Vote left it. An order is called met just when the listed votes meet it.
- The Gazette prints that record. One that was kept before there was small print says nothing of it.
- When the seventh bill is decided, its Gazette is kept on the device, in place of any earlier one.
  An unfinished ride keeps nothing and erases nothing. Only the last Gazette and muting are saved.
- **Proved:** Neither the House that rides behind the title card nor the second chance touches
  what's saved. A record that's written as text and read again is the same.
- The title card offers the kept Gazette, whichever day is in the address, and its buttons to ride
  go by its own day. It stays as printed even if a later version deals that day differently. Members
  are saved by seat, though, so renaming one would rename them there.
- If the device won't save, the ride still ends with its Gazette, which says so, and any earlier one
  stays kept. What's saved isn't offered unless it can be read and passes the checks below.

### The controls and the screen

- The letter keys go by their place on a QWERTY keyboard, and the number pad isn't used. A key
  that's pressed with Ctrl, Alt or Meta is left to the browser.
- A key to speed up or slow down outranks C. If both of those are held they cancel, and C counts.
- If several fingers are down, the newest leads the horse.
- The horse answers only to keys and fingers that were pressed since the ride last started or went
  on, by any button. A key that's still down, even if it repeats, has to be pressed afresh.
- Leaving the window pauses the ride, and a reload ends it without asking.
- Mute and Pause act once for a tap, whether or not other fingers are down, and that tap doesn't
  lead the horse. The pause's own buttons wait for the other fingers to lift.
- The pause never opens over Pause's place, and doesn't move a zoomed view. So a second tap there
  can't start the day again or spend the second chance. Within half a second it does nothing, and
  after that it rides on, like any tap outside the pause.
- The Gazette and the menus can be zoomed with two fingers. A ride that starts or goes on zoomed
  stays so until it's pinched back, and one finger still leads the horse. Once it's at its normal
  size, fingers don't zoom it.
- In a window of 320 to 2,560 pixels each way, the Whip and every member stay inside it, above the
  gaits and the buttons. The orders, the result, what's in force, the gaits and the buttons are
  whole and clear of each other, even with six pieces in force.
- The boards' lettering grows with the browser's font as far as the window has room, and the count
  stays whole. The gaits, what's in force and the two buttons don't grow, since the riders come
  right down to them.
- The title card and the pause keep their heading and buttons in sight, and in a small window the
  text between them scrolls. At 1280×720 the title card needs no scrolling. The Gazette fits across
  a monitor and an A4 sheet.
- Around the rock where a member is to be persuaded, only Fog or a nearer badge hides a badge, and
  only a nearer badge hides a call.

## How it's checked

**These are checked as it runs,** since the proofs rely on them. The ride would stop if one failed.

- No step is longer than 0.05 seconds.
- The Whip's place and heading, and the House's place, are numbers in a sensible range. The prover
  can't follow the sines that move the horse.
- Each bill comes with an opinion for every member, a place to ride within 12 meters of the House's
  middle, and an Aye and a No who could rebel.
- When a bill is decided, no member has reached the next rock's island. In the wildest rides that
  were tried, they're some 200 meters short of it.
- A Gazette's day is at least 1, and its seven bills have different titles.

A kept Gazette is checked whenever it's read. It must have such a day and such titles, and list each
member once at each rock. Its verdicts must follow from the lists, and its small print in force from
the verdicts. That catches damage, but not a careful forgery.

**The tests** ride whole days, with and without the page.

- They read the boards and the Gazette back. They also read the canvas, for the rock and its fork,
  the guide, the badges and the Whip's reach. At two rocks of one day, every member's horse and call
  are compared with the Gazette, and a call is told by its color and its length.
- They try friends and rivals for every pair of seats, the horse's limit for every set of keys, and
  a tap on Mute or Pause while another finger lands and lifts in every order. They also try a slow
  device, reduced motion and each of the mouse's buttons.
- The menus are tried in some 30 windows, and in three small ones with six pieces in force. The
  boards are tried in some 90 with fonts of 16 to 24 pixels, and a second tap on Pause in three
  dozen.
- A simple scripted player usually wins at each rock, and meets most orders under any one piece.

Stet's pages are experimental. This one has been tried only in Chromium, and touch only in its
emulation of a phone. No test uses the number pad or another keyboard layout. The tests know which
sounds are due, but nobody has listened to them, and the printout has been seen only as a PDF. The
rest of the drawing was checked by eye.

## Known limits

- Riders, badges and the signpost can hide one another.
- On the smallest phones the boards can cover the coming rock, and the name of a member who's to be
  persuaded, who still has a halo. A result can cover the leading members while it shows.
- In a window that's both narrow and low, what's in force can cover a horse at the very rear.
- In a zoomed ride the pause can open out of view, until the player pinches.
- With a large font at 320×320, the pause has to be scrolled to its last buttons.
- Forced colors hide the current gait and the row of seats.
- On a device that won't save, Mute brings up a notice that has to be dismissed.

## The code

It's all in site/src, where a file's tests and styles have its name. site/style.css has the styles
that the views share, and tools.css has the measures of the window's foot.

| Part | Files |
|-|-|
| Votes and the record | division, ride, record, wording |
| The ride's spec functions and lemmas | ride/ |
| Movement | vector, trail, horse, guide, rider, temper, controls |
| The day's business | house, bills, small_print, order, agenda |
| State | game, input |
| Views | app, zoom, trail_view, hud, tools, menus, gazette, roll_call |
| Drawing and sound | camera, paint/, cues, sound |
| Tests that span several files | kept_gazette, second_chance, player |
| What the tests share | helpers, twin, golden/ |

The scripts in test/ drive Chromium for what Stet's test tabs can't do, such as staying zoomed or
changing the browser's font.

The page uses Stet's look, icons, dialog, tabs and data table. It leaves four parts that might have
fitted. Shortcuts runs a command for each press, and reins have to be held. Toasts time out by the
clock, and a result has to wait while the ride is paused. Tooltips attach to elements, and the
riders are only paint. Zoomable zooms a picture in a frame, and the only zoom here is the browser's.
