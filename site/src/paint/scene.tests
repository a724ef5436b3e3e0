// Reads the horses and the calls back from the canvas, and holds them against the Gazette.
import test_tabs { BrowserTab, css, wait }
import ../rider { Rider }
import ../camera { Spot }
import ../division { Side }
import ../helpers { mount_up, narrow }
import ../house { name_of, seats }
import ../twin { hold_key, pass_bills, ride_to }

with test_tabs

// Large enough that a call of "Aye!" is five pixels longer at each end than one of "No!".
const width = 1440
const height = 960

// In the order of the seats, a coat changes with every fourth member, and a horse with each.
const coats = [0x3b3a45, 0xe8639f, 0x17a0a6, 0x7a4cc2, 0xffffff, 0x4c9130]
const hides = [0x8a5630, 0x5d4030, 0xb5733a, 0x8f8a86, 0xa3603a]
const aye_blue = 0x1766b5
const no_red = 0xc4401f
const gold = 0xffd23f
const ink = 0x2b2118
const paper = 0xfbf3de
const stone = 0x8b8984
const island_green = 0x7aab4e
const bristling_orange = 0xff8a1f

// Where to look for those, in meters to the right of a member's place and above it.
const on_coat = [(0.0, 1.06), (-0.22, 1.2), (0.22, 1.2), (0.0, 0.85), (-0.45, 1.3), (0.45, 1.3)]
const on_rump = [(-0.25, 0.3), (0.25, 0.3), (-0.25, 0.05), (0.25, 0.05), (0.0, 0.5)]

// The Whip swerves in among the Ayes and stays there, which turns a few votes. Returns the twin.
fn start_meddling(tab: BrowserTab) -> Ride {
  var twin = Ride(1)
  hold_key(tab, edit twin, "left", "ArrowLeft", 4)
  twin
}

fn camera_on(twin: Ride) -> Camera {
  Camera { width: F64(width), height: F64(height), house_y: twin.house_y }
}

fn spot_of(twin: Ride, seat: Seat, up: F64) -> Spot {
  camera_on(twin).spot(twin.riders[seat].place, up: up)
}

// Whether the canvas has this color, so many meters to the right of a spot and above it. Even
// around noon, the daylight tints it a little.
fn has_color(tab: BrowserTab, spot: Spot, right: F64, up: F64, color: Int) -> Bool {
  found = tab.color_at(css("canvas"), spot.x + right * spot.scale, spot.y - up * spot.scale)
  (found.r - (color >> 16)).abs() < 8
    and (found.g - ((color >> 8) & 255)).abs() < 8
    and (found.b - (color & 255)).abs() < 8
}

// The side of the rock on which this member's coat is seen, on this member's horse.
fn side_seen(tab: BrowserTab, twin: Ride, seat: Seat) -> Side? {
  spot = spot_of(twin, seat, 0.0)
  is_seen = on_coat.any(((right, up)) => has_color(tab, spot, right, up, coats[seat / 4]))
    and on_rump.any(((right, up)) => has_color(tab, spot, right, up, hides[seat % 5]))
  if not is_seen { return none }
  y = twin.riders[seat].place.y
  if spot.x < camera_on(twin).spot(Vector { x: twin.course.line_at(y), y }).x { :aye } else { :no }
}

// The call over this member's head. Its word can't be read, but its length tells which it is.
fn side_called(tab: BrowserTab, twin: Ride, seat: Seat) -> Side? {
  spot = spot_of(twin, seat, 2.9)
  for (side, color) in [(Side.aye, aye_blue), (Side.no, no_red)] {
    if not has_color(tab, spot, 0.0, 0.39, color) { continue }
    is_long = [-0.885, 0.885].all(right => has_color(tab, spot, right, 0.0, color))
    if is_long == (side == :aye) { return side }
  }

  none
}

// What a player sees of each member within 13 meters of a rock. A rider or a badge can hide another
// for a moment, so this looks at every frame. Each set should end up holding just one side.
data Sightings { horses: List<Set<Side>>, calls: List<Set<Side>> }

// The stone, its island and the line across the trail all stand where the votes are taken.
fn expect_fork_at(tab: BrowserTab, twin: Ride, rock: F64, x: F64) {
  camera = camera_on(twin)
  expect has_color(tab, camera.spot(Vector { x, y: rock }), 1.0, 0.5, stone)
  for direction in [-1.0, 1.0] {
    expect has_color(tab, camera.spot(Vector { x: 12.0 * direction, y: rock }), 0.0, 0.0, paper)
    on_island = camera.spot(Vector { x: x + 1.3 * direction, y: rock - 5.0 })
    expect has_color(tab, on_island, 0.0, 0.0, island_green)
  }
}

fn watch_rock(tab: BrowserTab, edit twin: Ride, rock: F64, x: F64 = 0.0) -> Sightings {
  nothing = List.filled(seats.size, Set<Side>())
  var seen = Sightings { horses: nothing, calls: nothing }
  ride_to(edit twin, rock - 35.0)
  tab.resize(width, height)
  ride_to(edit twin, rock - 27.0)
  expect_fork_at(tab, twin, rock, x)
  while twin.house_y < rock + 25.0 {
    ride_to(edit twin, twin.house_y + 1.0)
    for seat in seats {
      if (twin.riders[seat].place.y - rock).abs() > 13.0 { continue }
      if side_seen(tab, twin, seat) is some(side) { seen.horses[seat].add(side) }
      if twin.riders[seat].place.y < rock { continue }
      if side_called(tab, twin, seat) is some(side) { seen.calls[seat].add(side) }
    }
  }

  tab.resize(narrow.width, narrow.height)
  seen
}

fn names_seen_on(side: Side, sightings: [Set<Side>]) -> List<Text> {
  seats.filter(seat => sightings[seat].has(side)).map(name_of)
}

test "each member is seen to pass, and to call out, on the side that the Gazette prints" {
  set_time_limit(5m)
  tab = mount_up(narrow)
  var twin = start_meddling(tab)

  // The light is nearly white at these rocks.
  var watched = List<(Int, Sightings)>()
  for number in [2, 4] {
    watched.push((number, watch_rock(tab, edit twin, 260.0 * F64(number))))
  }

  wait(85s)

  for (number, seen) in watched {
    expect tab.count(css("[data-rock='{number}'] mark")) > 0
    for side in Side.all {
      printed = tab.texts(css("[data-rock='{number}'] .voters.{side.name} li"))
      expect names_seen_on(side, seen.horses) == printed
      expect names_seen_on(side, seen.calls) == printed
    }
  }
}

// Whether the next few dashes of the line, ahead of the House, are this far right of the middle.
fn has_dashes_at(tab: BrowserTab, twin: Ride, x: F64) -> Bool {
  first = 5.0 * (twin.house_y / 5.0).ceil() + 21.5
  [0.0, 5.0].all(
    on => has_color(tab, camera_on(twin).spot(Vector { x, y: first + on }), 0.0, 0.0, paper)
  )
}

fn is_chalked_for_aye(tab: BrowserTab, twin: Ride, place: Vector) -> Bool {
  spot = camera_on(twin).spot(place)
  color = tab.color_at(css("canvas"), spot.x, spot.y)
  color.b > color.r - 30
}

test "under Boundary, the next rock and all that goes with it are seen three meters to the right" {
  set_time_limit(5m)
  tab = mount_up(narrow)
  var twin = Ride(1)
  _ = watch_rock(tab, edit twin, 1040.0)

  tab.resize(width, height)
  ride_to(edit twin, 1080.0)
  expect has_dashes_at(tab, twin, 3.0) and not has_dashes_at(tab, twin, 0.0)
  tab.resize(narrow.width, narrow.height)
  ride_to(edit twin, 1255.0)
  tab.resize(width, height)
  ride_to(edit twin, 1260.0)
  expect [-12.0, 2.0, 4.0, 12.0].map(x => is_chalked_for_aye(tab, twin, Vector { x, y: 1286.0 }))
    == [true, true, false, false]
  signpost = camera_on(twin).spot(Vector { x: 3.0, y: 1300.0 })
  expect has_color(tab, signpost, -0.3, 6.4, aye_blue)
    and has_color(tab, signpost, 0.3, 6.4, no_red)

  seen = watch_rock(tab, edit twin, 1300.0, x: 3.0)
  wait(60s)
  for side in Side.all {
    printed = tab.texts(css("[data-rock='5'] .voters.{side.name} li"))
    expect names_seen_on(side, seen.calls) == printed

    // One horse is behind a friend or the rock the whole way.
    expect names_seen_on(side, seen.horses) == printed.filter(name => name != "Dr. Pratfall")
  }
}

fn badge_color(rider: Rider) -> Int {
  match rider.temper {
    :dug_in(_) => ink
    :willing(bristle) if bristle > 0.1 => bristling_orange
    :willing(_) => if rider.stance.opinion.side == :aye { aye_blue } else { no_red }
  }
}

// An opinion has an arrow for each degree of conviction, which is broad at the end away from its
// side.
fn shows_badge(tab: BrowserTab, spot: Spot, rider: Rider) -> Bool {
  color = badge_color(rider)
  if color == ink or color == bristling_orange { return has_color(tab, spot, 0.12, 0.38, color) }
  arrows: List<F64> = match rider.stance.opinion.conviction {
    1 => [0.0]
    2 => [-0.16, 0.16]
    else => [-0.32, 0.0, 0.32]
  }

  to_broad_end = if color == aye_blue { 0.08 } else { -0.08 }
  has_color(tab, spot, 0.12, 0.23, color)
    and arrows.all(middle => has_color(tab, spot, middle + to_broad_end, 0.075, paper))
}

test "between rocks, the badges show who thinks what, who's cross and who's to be persuaded" {
  set_time_limit(3m)
  tab = mount_up(narrow)
  var twin = start_meddling(tab)
  ride_to(edit twin, 350.0)
  tab.resize(width, height)

  // A badge can be hidden for a while, so it's enough to find it once in each color that it takes.
  var due = Set<(Seat, Int)>(), found = Set<(Seat, Int)>()
  while twin.house_y < 490.0 {
    ride_to(edit twin, twin.house_y + 4.0)
    for seat, rider in twin.riders {
      badge: (Seat, Int) = (seat, badge_color(rider))
      due.add(badge)
      if found.has(badge) { continue }
      if shows_badge(tab, spot_of(twin, seat, 2.9), rider) { found.add(badge) }
    }
  }

  expect Set.of(due.map(badge => badge.1)) == Set.of([aye_blue, no_red, bristling_orange, ink])
  expect found == due

  // The third order names a member. They have a halo, and their name is ahead of everyone.
  ride_to(edit twin, 620.0)
  :persuade(target, _) = twin.motions[2].order else panic("the third order names a member")
  expect [-0.55, 0.55].all(up => has_color(tab, spot_of(twin, target, 2.9), 0.0, up, gold))
  leader = twin.riders.max_by(rider => rider.place.y) else panic("the House has members")
  ahead = Spot { ..camera_on(twin).spot(Vector { y: leader.place.y }, up: 3.4), scale: 1.0 }
  expect [-76.0, 76.0].all(right => has_color(tab, ahead, right, 14.0, gold))
}

test "the name of the member who's to be persuaded leaves the pair ahead their badges" {
  set_time_limit(3m)
  tab = mount_up(narrow, day: 24)
  var twin = Ride(24)
  ride_to(edit twin, 660.0)
  tab.resize(width, height)
  ride_to(edit twin, 665.0)
  expect twin.motions[2].order == :persuade(15, :no)
  for seat in [12, 14] {
    expect shows_badge(tab, spot_of(twin, seat, 2.9), twin.riders[seat])
  }
}

// Whether a nearer member's badge could reach the middle of this one.
fn is_behind_a_badge(twin: Ride, seat: Seat) -> Bool {
  spot = spot_of(twin, seat, 2.9)
  twin.riders.any(other => {
    over = spot_of(twin, other.seat, 2.9)
    other.seat != seat
      and other.place.y <= twin.riders[seat].place.y
      and (over.x - spot.x).abs() < 1.2 * over.scale
      and (over.y - spot.y).abs() < 0.95 * over.scale
  })
}

fn shows_badge_or_call(tab: BrowserTab, twin: Ride, seat: Seat, rock: Int) -> Bool {
  (rider, division) = (twin.riders[seat], twin.divisions[rock])
  spot = spot_of(twin, seat, 2.9)
  if division.rock <= rider.place.y < division.rock + 14.0 {
    return has_color(tab, spot, 0.0, 0.39, if rider.place.x < 0.0 { aye_blue } else { no_red })
  }

  color = badge_color(rider)
  if color == ink or color == bristling_orange { return shows_badge(tab, spot, rider) }

  // This is between the badge's top edge and its arrows.
  has_color(tab, spot, 0.0, 0.22, color)
}

test "while a member is being persuaded, only a nearer badge ever hides a badge or a call" {
  set_time_limit(3m)

  // These days have no Fog by then.
  day = each(3, 4, 8)
  tab = mount_up(narrow, day: day)
  var twin = Ride(day), checked = Set<Seat>()
  index = twin.motions.find_where(it => it.order is :persuade(_, _)) else panic("every day has one")
  rock = twin.divisions[index].rock
  ride_to(edit twin, rock - 40.0)
  tab.resize(width, height)
  while twin.house_y < rock + 5.0 {
    ride_to(edit twin, twin.house_y + 4.0)
    for seat in seats {
      if is_behind_a_badge(twin, seat) { continue }
      expect shows_badge_or_call(tab, twin, seat, index)
      checked.add(seat)
    }
  }

  expect checked.size >= 20
}

fn is_clear_of_other_badges(twin: Ride, seat: Seat) -> Bool {
  spot = spot_of(twin, seat, 2.9)
  seats.all(other => {
    near = spot_of(twin, other, 2.9)
    other == seat
      or (near.x - spot.x).abs() > 1.2 * near.scale
      or (near.y - spot.y).abs() > 0.6 * near.scale
  })
}

// For each calm member whose badge has room, this gives their distance from the Whip and whether
// it's drawn.
fn arrows_by_distance(tab: BrowserTab, twin: Ride) -> List<(F64, Bool)> {
  calm = twin.riders.filter(rider => rider.temper == :willing(0.0))
  calm
    .filter(rider => is_clear_of_other_badges(twin, rider.seat))
    .map(
      rider => (
        (rider.place - twin.horse.place).length(),
        has_color(tab, spot_of(twin, rider.seat, 2.9), 0.0, 0.22, badge_color(rider)),
      )
    )
}

// Watches the next 60 meters.
fn watch_arrows(tab: BrowserTab, edit twin: Ride) -> List<(F64, Bool)> {
  var seen = List<(F64, Bool)>()
  tab.resize(width, height)
  for _ in 0..12 {
    ride_to(edit twin, twin.house_y + 4.0)
    seen += arrows_by_distance(tab, twin)
  }

  tab.resize(narrow.width, narrow.height)
  seen
}

fn expect_arrows_within(seen: [(F64, Bool)], reach: F64) {
  expect seen.all(((meters, is_drawn)) => is_drawn == (meters < reach))
  for about in [reach - 1.0, reach + 1.0] {
    expect seen.any(((meters, _)) => meters.is_near(about, 0.9))
  }
}

test "in Fog, arrows show only within six meters, but the halo and the calls show, until a Repeal" {
  set_time_limit(4m)
  tab = mount_up(narrow)
  var twin = Ride(1)
  ride_to(edit twin, 550.0)
  expect_arrows_within(watch_arrows(tab, edit twin), 6.0)

  tab.resize(width, height)
  ride_to(edit twin, 665.0)
  expect (twin.riders[3].place - twin.horse.place).length() > 6.0
  expect has_color(tab, spot_of(twin, 3, 2.9), 0.0, 0.0, gold)
  tab.resize(narrow.width, narrow.height)
  expect watch_rock(tab, edit twin, 780.0).calls.all(sides => sides.size == 1)

  ride_to(edit twin, 1650.0)
  seen = watch_arrows(tab, edit twin)
  expect seen.all(((_, is_drawn)) => is_drawn) and seen.any(((meters, _)) => meters > 15.0)
}

// The pale circle makes the trail bluer. This looks straight behind the Whip and to either side,
// since a rider may be in the way.
fn is_pale_at(tab: BrowserTab, twin: Ride, meters: F64) -> Bool {
  [(0.0, -1.0), (0.6, -0.8), (-0.6, -0.8)].count(((x, y)) => {
    spot = camera_on(twin).spot(twin.horse.place + Vector { x, y } * meters)
    color = tab.color_at(css("canvas"), spot.x, spot.y)
    color.r > 225 and 168 <= color.b <= 180
  }) >= 2
}

test "under Long Whip and Fog, the pale circle and the arrows both reach eight meters" {
  set_time_limit(4m)
  tab = mount_up(narrow)
  var twin = Ride(1)
  pass_bills(tab, edit twin, 2)

  // The Whip comes up from the rear, into the middle of the House.
  hold_key(tab, edit twin, "up", "ArrowUp", 10)
  expect_arrows_within(watch_arrows(tab, edit twin), 8.0)

  tab.resize(width, height)
  ride_to(edit twin, twin.house_y + 4.0)
  expect is_pale_at(tab, twin, 7.7) and not is_pale_at(tab, twin, 8.3)
}
