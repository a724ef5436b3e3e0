# Division at a Gallop

A game on a 2D canvas. A parliament of 24 meets on horseback, and votes by which side of a rock it
passes: left is Aye, and right is No. You're the Whip, with orders for each of the day's seven
bills, and no vote of your own. Ride round a group and edge it across the trail, without crowding
anyone so hard that they dig in. At dusk, the Gazette prints the new laws and who voted for them.

| To | Use |
|-|-|
| Steer | ← and →, or A and D |
| Change gait | Hold ↑ or W to speed up, and ↓ or S to slow down. Let go to keep pace with the House |
| Canter | Hold C |
| Lead the horse | Press and drag on the trail, with a mouse or a finger |
| Pause | Escape, or the button |
| Take your second chance | "Ride this bill again", in the pause |

A day takes about three minutes. Its number is in the address, as in `?day=12`, and the same day
always has the same bills, small print, orders and opinions.

    stet run --watch    # serves the page, and prints its address
    stet test           # runs the tests, some of them in Chromium
    stet test --scripts # also runs those in test/, which need Python 3.10
    stet prove          # proves the claims
    stet accept         # records a change to what's saved, in saved/
    stet release        # writes the site to site/dist

Stet's pages are experimental. This one has been tried only in Chromium.

## The controls and the screen

- The letter keys go by their place on a QWERTY keyboard, and the number pad isn't used.
- The horse answers only to keys and fingers that were pressed since the ride last started or went
  on. A key that's still down, even if it repeats, has to be pressed afresh.
- The Gazette and the menus can be zoomed with two fingers. A ride that starts or goes on zoomed
  stays so until it's pinched back, and one finger still leads the horse. Once it's at its normal
  size, fingers don't zoom it.
- Mute and Pause act once for a tap, whether or not other fingers are down, and that tap doesn't
  lead the horse. The pause's own buttons wait for the other fingers to lift.
- The pause never opens over Pause's place, and doesn't move a zoomed view. So a second tap there
  can't start the day again or spend the second chance. Within half a second it does nothing, and
  after that it rides on, like any tap outside the pause.
- A reload ends a ride without asking.
- The boards' lettering grows with the browser's font as far as the window has room. The gaits,
  what's in force and the two buttons don't grow, since the riders come right down to them.

## The second chance

- "Ride this bill again" takes the ride back to the moment that the bill on the board was read.
  Every member is where they were, and as calm or as cross. The horse has the place, heading and
  gait that it had, and the clock to the rock starts over.
- The ride goes on at once, with no key or finger counted as held.
- The bill, its orders, the opinions and the small print in force are as they were the first time,
  and nothing about an earlier bill changes. The previous result isn't shown or sounded again,
  though members who are back beside its island still have their calls over them.
- A bill can't be ridden again once its voting has begun, since each member casts exactly one vote
  at a rock. From a bill's first vote until the next bill is read, about two seconds, the button is
  disabled and the pause says why. The same goes while the seventh result shows. The chance isn't
  spent by that.
- It can be used once in a ride. Then the button is disabled, and the pause says so. Every new ride
  has its own, and an unused one isn't carried over.
- The Gazette says nothing of it, and a kept Gazette isn't touched until a ride finishes.

## Small print

Each of the first six bills carries one piece of small print, and the seventh carries none.

| Piece | While it's in force |
|-|-|
| Long Whip | Members edge away from the Whip within 8 meters, in place of 6. Crowding is unchanged |
| Fog | A member's arrows show only within the Whip's reach |
| Mud | Every gait's turning circle is half as wide again |
| Boundary | Later rocks stand 3 meters right of the middle. Members, votes and the forecast go by that line |
| Free Vote | On each later bill, one Aye and one No change their minds, with one arrow each. Neither is the member to be persuaded |
| Sulks | Digging in lasts ten seconds, in place of six. Anyone who's already dug in keeps their time |
| Repeal | It ends all small print, and doesn't stay in force itself |

- A piece comes into force at the moment that its bill is decided and passes, whatever the orders
  were. Pieces work together, and last until a Repeal or the end of the ride. Every ride starts with
  none. A rock that any member has reached never moves.
- Day 1 has Long Whip, Fog, Mud, Boundary, Free Vote and Repeal, in that sequence. Any other day's
  number settles its six pieces, with none twice and no Repeal on the first two bills. It also
  shuffles the second to sixth orders, each with its own head count.
- The bill's board gives its small print, and the result says what came into force or was repealed.
  What's in force is named on screen throughout, and the pause explains it.
- The Gazette gives each bill's small print, and what was in force at each rock. One that was kept
  before there was small print says nothing of it.

## The horse and its guide

- A key to speed up or slow down outranks C. If both of those are held they cancel, and C counts.
  A key that's pressed with Ctrl, Alt or Meta is left to the browser.
- The horse won't leave the House. About 15 meters ahead or behind, it settles into a gallop, and
  answers at once when it's ridden back. A gallop on a slant loses ground, so a horse that's steered
  there makes up a few meters at a charge now and then. With a key held, that's less than one change
  of gait a second.
- The dotted guide shows the turning circle, as far as the horse could follow it. Each arm ends at
  the sharpest heading that any control gives, about 40°, or where the horse would first brush a
  fence or an island.
- Fences and islands push the horse aside at no cost, and can do that more sharply than its gait
  could turn it.

## The last Gazette

- When the seventh bill of your ride is decided, its Gazette is kept on the device, in place of any
  earlier one. An unfinished ride keeps nothing and erases nothing. Nor does the House that rides
  behind the title card.
- The title card then offers it, whichever day is in the address. Its buttons to ride go by its own
  day.
- Its bills, small print, orders and votes are saved with it, so it stays as printed even if a later
  version deals that day differently. Members are saved by seat, so renaming one would rename them
  there.
- If the device won't save, the ride still ends with its Gazette, which says so. Any earlier one
  stays kept. If what's saved can't be read, or isn't a whole and consistent record, it isn't
  offered.

## The rules that it keeps

**Proved,** however the player rides. The proofs cover the ride and its record. They don't cover
what the page draws or prints, its keys, buttons and clock, or the browser's storage.

*Votes*

- A member votes at the moment that they reach a rock. The vote is never cast sooner, and never
  changes.
- The vote is for the side that they rode past on, wherever the rock stands. They pass clear of its
  island, and nobody changes sides within 13 meters of a rock.
- Nobody can hold up a vote. Until past the last rock, every member rides on at 4.9 meters a second
  or more.
- A bill is decided as soon as all 24 have voted, and no sooner. The count has each of them once.
  The ride isn't over until all seven bills are decided.
- A bill passes if 13 or more vote Aye, and otherwise fails, so a tie fails.
- The forecast counts the votes that are cast, and everyone else by the side that they're on.

*The record that the Gazette is printed from*

- Each decided bill is recorded with its own small print and order, and what was in force at its
  rock.
- Each member is listed once, on the side that they voted for, and the totals are those that were
  counted at the rock.
- A vote is marked just when it went against the member's opinion, as any Free Vote left it. An
  order is called met just when the listed votes meet it.
- A ride has a whole record just when all seven bills are decided, and it bears that ride's day.
  Written as text and read again, it's the same.
- Neither moving the House behind the title card nor taking the second chance touches what's saved.

*Small print*

- A piece is in force just when a bill has passed with it in that ride, and no Repeal has passed
  since.
- What's in force settles the horse's turning circles, how long a member digs in for, the members'
  opinions and where the rocks stand. The effects of Long Whip and Fog are only tested.
- A rock stands 3 meters right of the middle under Boundary, and otherwise in the middle. One that
  any member has reached never moves, which relies on a check below.
- In a Free Vote, one Aye and one No change their minds, with one arrow each, and nobody else does.
  Neither is the member to be persuaded.

*The second chance*

- It's available just when it hasn't been used in that ride, and nobody has voted on the bill on the
  board.
- It puts the members, their tempers, the horse and the time to the rock back as they were when that
  bill was read. It changes no vote, bill, rock or small print.
- Nothing else takes a member back. That one jump is the only exception to the rules here on how
  horses move and tempers change.

*Members*

- Every member stays between the fences, and holds their own opinion of the bill on the board.
  Friendship and rivalry are mutual. That members steer by these is only tested.
- A Whip who stays within 0.8 meters makes a member dig in, in half a second or less. That holds
  even in the scramble after a bill is read.
- Digging in lasts six seconds, or ten if it starts under Sulks, even if a new bill is read or the
  small print changes.
- A member gets no nearer to digging in while everyone else, including the Whip, is more than five
  meters away across the trail or along it.

*The horse*

- Each faster gait has a wider turning circle, in Mud or out of it. The horse's heading never turns
  faster than its gait's circle allows, and it never skips a gait. That its hoofprints follow its
  heading is only tested.
- The horse and its dotted guide stay between the fences, and never change sides within 13 meters of
  a rock.

The next three rules are proved for the horse by itself. That the ride tells it truly what the
player asks and where the House is, and that it never leaves the House, are only tested.

- Within 11 meters of the House's middle, or when it's ridden back, it changes toward the gait
  that's asked as soon as it can.
- More than 15 meters ahead, it never breaks into a charge. That far behind, it never slows to a
  canter or a trot.
- Once it has settled into a straight gallop there, it keeps to that until it's steered, ridden back
  or within 13.5 meters.

**Checked as it runs,** since the proofs rely on them. The ride would stop if one failed:

- No step is longer than 0.05 seconds.
- The Whip's place and heading, and the House's place, are numbers in a sensible range. The prover
  can't follow the sines that move the horse.
- Each bill comes with an opinion for every member, and a place to ride within 12 meters of the
  House's middle.
- When a bill is decided, no member has reached the next rock's island. In the wildest rides that
  were tried, they're some 200 meters short of it.
- Each bill has an Aye and a No who could rebel.
- A Gazette's day is at least 1, and its seven bills have different titles.

A kept Gazette is checked whenever it's read. It must have such a day and such titles, and list each
member once at each rock. Its verdicts must follow from the lists, and its small print in force from
the verdicts. That catches damage, but not a careful forgery.

**Only tested:**

- Which pieces and orders each day is dealt, and that day 1's bills, orders and opinions are as they
  were.
- Long Whip's reach, and that members make for their own side of a moved line. The pale circle, the
  arrows in Fog, and a moved rock with its island, signpost, colored ground and dashed line are read
  back from the canvas.
- The horse's hoofprints follow its heading round those circles, even while it changes gait, and so
  does the dotted guide. The guide keeps off the islands, and ends where the horse stops following
  it.
- The horse reaches its steady gallop at the limit, whatever came before, and goes no further out
  than about 17 meters. How often it changes gait there is tried for every set of keys.
- The Gazette is kept at the right moment, outlasts a reload, and then reads as it did. A device
  that won't save, a damaged record and a Gazette from before there was small print are tried too.
- The title card and the pause open with their heading and first button in sight, and the rest can
  be scrolled to, in two dozen windows from 320 pixels each way. At 1280×720 the title card
  needs no scrolling. With six pieces in force, the pause keeps all three buttons in sight at
  320×568, 667×320 and 320×320.
- The button for the second chance: when it's disabled and what the pause then says, that it lets go
  of the pointer and the keys, and that the previous result isn't shown or sounded again. A bill
  that's ridden again with the same reins ends the day just as it would have.
- Members steer by their own opinions and by riders within eight meters, and neither a seat nor a
  side is favored. Friends follow friends and rivals keep apart, which is tried for every pair of
  seats.
- A member who has dug in heads for their own side. Crowding by other members counts too, except in
  the scramble.
- At two rocks of one day, every member's horse and call are read from the canvas, and compared with
  the Gazette. A call is told by its color and its length. The rock, its island, the signpost and
  the badges are read back too.
- In a window of 320 to 2,560 pixels each way, the Whip and every member stay inside it, and above
  the gaits and the buttons. Around the rock where a member is to be persuaded, only Fog or a nearer
  badge hides a badge, and only a nearer badge hides a call.
- The boards, the announcements and the Gazette show the right names and figures. The orders, the
  result, the names of what's in force, the gaits and the buttons keep clear of each other, even
  with six pieces in force. The Gazette fits across a monitor and an A4 sheet.
- With fonts of 16 to 24 pixels, those parts and the count are whole, and as clear of each other as
  at 16. That's tried with the longest words, in some 90 windows of 320 to 2,560 pixels each way.
- No order is met if everyone votes as they think, under any small print. A simple scripted player
  usually wins at each rock, and meets most orders under any one piece.
- The keys, the pointer, touch with several fingers, and pausing. Mute and Pause are tapped while
  another finger lands and lifts in every order.
- No key counts that was down before, whichever button starts a ride or goes on with it.
- A pinch brings back a zoomed ride, whichever button led into it, and two fingers on any parts of
  an unzoomed one don't zoom it.
- A second tap on Pause's place costs nothing, in three dozen windows with various fonts and zooms.

Nobody has listened to the sounds, and the printout has been seen only as a PDF. The rest of the
drawing was checked by eye. Touch has been tried only in Chromium's emulation of a phone.

## Known limits

- Riders, badges and the signpost can hide one another.
- On the smallest phones the boards can cover the coming rock, and the name of a member who's to be
  persuaded, who still has a halo. A result can cover the leading members while it shows.
- In a window that's both narrow and low, the names of what's in force can cover a horse at the very
  rear.
- In a zoomed ride the pause can open out of view, until the player pinches.
- With a large font at 320×320, the pause has to be scrolled to its last buttons.
- Forced colors hide the current gait and the row of seats.
- On a device that won't save, Mute brings up a notice that has to be dismissed.

## Where the brief was silent

- Friends are the four members of a party, who dress alike. Each party has one rival party.
- A member who digs in ignores the Whip and their friends for six seconds, and heads for the side
  that they believe in. Other members can crowd them into it too, except in the scramble just after
  a bill is read.
- Fog hides a member's whole badge, since its color would give the arrows away.
- A rebel in a Free Vote still follows their friends, who draw about one in fifteen back across the
  line with no help from the Whip. The Gazette marks that vote.
- Under Boundary, members ride as far from the moved line as they did from the middle, so the Noes
  have less room. The dashed line changes over at the far end of the island that's
  just been passed.
- A Repeal that passes with nothing in force says so. A result says nothing of small print that
  failed.
- In a small window the title card and the pause keep their heading and buttons in sight, and the
  text between them scrolls.
- If several fingers are down, the newest leads the horse.
- Leaving the window pauses the ride. Only muting and the last Gazette are saved.

## The code

It's all in site/src, with its tests. Stet's test tabs can't stay zoomed or change the browser's
font, so the scripts in test/ drive Chromium for that.

| Part | Files |
|-|-|
| Votes and the record | division, ride, record |
| Movement | trail, horse, rider, temper, controls |
| The day's business | house, bills, small_print, order, agenda |
| State | game, input |
| Views | app, trail_view, hud, tools, menus, gazette, roll_call |
| Drawing and sound | camera, paint/, cues, sound |

The page uses Stet's look, icons, dialog, tabs and data table. It leaves three parts that might have
fitted. Shortcuts runs a command for each press, and reins have to be held. Toasts time out by the
clock, and a result has to wait while the ride is paused. Tooltips attach to elements, and the
riders are only paint.
