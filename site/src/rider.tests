import random
import ./agenda { Conviction, Opinion }
import ./division { Side }
import ./house { seats }

// Seats, by what they are to seat 0.
const friend = 1
const rival = 4
const stranger = 8

// Where a mild Aye is content to ride.
const home = -4.6
const far_away = 1000.0

fn member(seat: Seat, x: F64, side: Side = :aye, conviction: Conviction = 1) -> Rider {
  stance = Stance { opinion: Opinion { side, conviction }, station: 0.0 }
  Rider { seat, stance, place: Vector { x } }
}

// How the first of these riders ends up, with the Whip keeping `whip_gap` meters to their left.
fn first_after(
  seconds: Int,
  start: [Rider],
  whip_gap: F64 = far_away,
  in_force: List<Piece> = [],
) -> Rider {
  var riders: List<Rider> = start
  for step in 0..seconds * 50 {
    whip = riders[0].place - Vector { x: whip_gap }
    house_y = F64(step) * 0.02 * trail.house_pace
    riders = advance_all(
      riders,
      Surroundings { whip, house_y, urgency: 0.0, in_force, course: Course {} },
      0.02,
    )
  }

  riders[0]
}

fn one_step(
  riders: [Rider],
  whip: Vector = Vector { x: far_away },
  urgency: F64 = 0.0,
  in_force: List<Piece> = [],
) -> List<Rider> {
  advance_all(
    riders,
    Surroundings { whip, house_y: 0.0, urgency, in_force, course: Course {} },
    0.02,
  )
}

test "a member who's left alone crosses to the side of their opinion" {
  expect first_after(15, [member(0, 1.0, side: :aye)]).place.x < 0.0
  expect first_after(15, [member(0, -1.0, side: :no)]).place.x > 0.0
}

test "under Boundary, a member makes for their own side of a line three meters to the right" {
  (side, conviction) = (each(Side.all), each(1, 2, 3))
  rider = member(0, 3.0 - side.direction, side: side, conviction: conviction)
  expect first_after(20, [rider], in_force: [:boundary]).place.x.is_near(
    first_after(20, [Rider { ..rider, place: Vector { x: -side.direction } }]).place.x + 3.0,
    1e-6,
  )
}

test "a firmer opinion pulls harder" {
  mild = first_after(3, [member(0, 5.0)])
  firm = first_after(3, [member(0, 5.0, conviction: 3)])
  expect firm.place.x < mild.place.x - 0.5
}

test "a member follows a friend, but not a stranger" {
  expect first_after(2, [member(0, home), member(friend, 1.0, side: :no)]).place.x > home + 0.5
  expect first_after(2, [member(0, home), member(stranger, 1.0, side: :no)]).place.x == home
}

test "a member shies from a rival, but not from a stranger" {
  expect first_after(2, [member(0, home), member(rival, -2.0, side: :no)]).place.x < home - 0.5
  expect first_after(2, [member(0, home), member(stranger, -2.0, side: :no)]).place.x == home
}

test "each of the 24 follows three friends, shies from four rivals, and ignores the rest" {
  (watched, side) = (each(seats), each(Side.all))

  // The other member is further in, and wants the other side.
  start = member(watched, -home * side.direction, side: side)
  var followed = List<Seat>(), shunned = List<Seat>()
  for seat in seats {
    if seat == watched { continue }
    (near, far) = (2.0 * side.direction, -1.0 * side.direction)
    beside = first_after(2, [start, member(seat, near, side: side.opposite())])
    across = first_after(2, [start, member(seat, far, side: side.opposite())])
    if (across.place.x - start.place.x) * side.direction < -0.5 {
      followed.push(seat)
    } else if (beside.place.x - start.place.x) * side.direction > 0.5 {
      shunned.push(seat)
    } else {
      expect beside.place.x == start.place.x and across.place.x == start.place.x
    }
  }

  rivals_from = [4, 0, 12, 8, 20, 16][watched / 4]
  expect followed == seats.filter(seat => seat / 4 == watched / 4 and seat != watched)
  expect shunned == seats[rivals_from..rivals_from + 4]
}

test "a friend draws a member on from seven meters, and sweeps them along from close by" {
  expect first_after(1, [member(0, home), member(friend, home - 7.0)]).place.x < home - 0.1
  swerving = Rider { ..member(friend, home + 3.0), drift: Vector { x: -4.0 } }
  expect one_step([member(0, home), swerving])[0].drift.x < 0.0
}

test "members of any party keep out of each other's way" {
  other = member(each(friend, rival, stranger), home + 1.0)
  expect first_after(1, [member(0, home), other]).place.x < home - 0.3
}

test "a rider who's out of sight makes no difference" {
  other = member(each(friend, rival, stranger), home + sight + 0.1, side: :no)
  expect first_after(3, [member(0, home), other]) == first_after(3, [member(0, home)])
}

test "a Whip who leaves room edges a member across the trail" {
  edged = first_after(4, [member(0, home)], whip_gap: 3.0)
  expect edged.place.x > 2.0 and edged.temper == :willing(0.0)
}

test "a Whip who rides too close makes a member dig in" {
  expect first_after(1, [member(0, home)], whip_gap: 1.0).temper is :dug_in(_)
}

// How many steps of a fiftieth of a second the first of these riders puts up with, if everyone is
// held in place. It's none if they never dig in.
fn patience(start: [Rider], whip: Vector, urgency: F64, in_force: List<Piece> = []) -> Int? {
  var riders: List<Rider> = start
  for step in 1..=500 {
    riders[0].temper = one_step(riders, whip: whip, urgency: urgency, in_force: in_force)[0].temper
    if riders[0].temper is :dug_in(_) { return step }
  }

  none
}

test "the Whip's crowding counts the same from either side, in the scramble or out of it" {
  (rider, urgency) = (member(each(seats), 0.0), each(0.0, 0.5, 1.0))
  direction = each(-1.0, 1.0)
  expect patience([rider], Vector { x: direction }, urgency) == 25
  expect patience([rider], Vector { x: 2.0 * direction }, urgency) == 96
  expect patience([rider], Vector { x: 2.4 * direction }, urgency) is none
}

fn edges_away_from(meters: F64, in_force: List<Piece>) -> Bool {
  one_step([member(0, home)], whip: Vector { x: home - meters }, in_force: in_force)[0].drift.x
    > 0.0
}

test "a member edges away within six meters, or within eight under Long Whip" {
  expect edges_away_from(5.9, []) and not edges_away_from(each(6.1, 7.0), [:fog])
  expect edges_away_from(each(5.9, 7.0, 7.9), [:long_whip, :fog])
  expect not edges_away_from(each(8.1, 9.0), [:long_whip, :fog])
}

test "Long Whip leaves crowding as it was" {
  (rider, whip) = (member(0, 0.0), Vector { x: each(1.0, 2.0, 2.4) })
  expect patience([rider], whip, 0.0, in_force: [:long_whip]) == patience([rider], whip, 0.0)
}

test "other members' crowding is forgiven in the scramble, and counts for more as that fades" {
  crush = List.filled_by(7, seat => member(seat, 0.0))
  whip = Vector { x: far_away }
  expect patience(crush, whip, 1.0) is none
  expect patience(crush, whip, 0.5) == 63
  expect patience(crush, whip, 0.1) == 29
}

test "a member who's crushed against the fence by other members digs in" {
  crush = List.filled_by(12, seat => member(seat, -12.3 + 0.01 * F64(seat)))
  expect first_after(1, crush).temper is :dug_in(_)
}

test "a member who has dug in makes for their own side, whatever the Whip and their friends do" {
  stubborn = Rider { ..member(0, 3.0), temper: :dug_in(6.0) }
  pestered = first_after(4, [stubborn, member(friend, 9.0, side: :no)], whip_gap: 3.0)
  expect pestered == first_after(4, [stubborn]) and pestered.place.x < 0.0
}

test "members who share one spot with each other and the Whip still ride on" {
  huddle = [member(0, 2.0), member(friend, 2.0), member(rival, 2.0, side: :no)]
  expect first_after(1, huddle, whip_gap: 0.0).place.y > 4.9
}

// The whole House, scattered over the trail with all kinds of opinions, speeds and tempers.
fn scattered_house(seed: Int) -> List<Rider> {
  var rng = random.new(seed), riders = List<Rider>()
  for seat in seats {
    riders.push(Rider {
      ..member(seat, 0.0, side: Side.all[rng.below(2)], conviction: 1 + rng.below(3)),
      place: Vector { x: 24.0 * rng.float() - 12.0, y: 24.0 * rng.float() - 12.0 },
      drift: Vector { x: 4.0 * rng.float() - 2.0, y: 4.0 * rng.float() - 2.0 },
      temper: if rng.chance(0.2) { :dug_in(3.0) } else { :willing(0.5) },
    })
  }

  riders
}

fn is_same_move(one: Rider, other: Rider) -> Bool {
  (one.place - other.place).length() < 1e-9 and (one.drift - other.drift).length() < 1e-9
}

test "in any crowd, only the riders within eight meters make a difference" (seed: Int) {
  riders = scattered_house(seed)
  for seat, moved in one_step(riders) {
    nearby = riders.filter(other => (other.place - riders[seat].place).length() <= 8.0)
    expect one_step(nearby).has(moved)
  }
}

test "in any crowd, nobody can read another's mind" (seed: Int, watched: Seat) {
  riders = scattered_house(seed)
  contrary = riders.map(rider => if rider.seat == watched { rider } else { opposed(rider) })
  expect one_step(contrary)[watched] == one_step(riders)[watched]
}

test "in any crowd, the order of the seats favors nobody" (seed: Int) {
  riders = scattered_house(seed)
  backward = one_step(riders.reversed(), whip: Vector { x: 3.0 }).reversed()
  for seat, moved in one_step(riders, whip: Vector { x: 3.0 }) {
    expect is_same_move(moved, backward[seat])
  }
}

fn opposed(rider: Rider) -> Rider {
  var changed = rider
  changed.stance.opinion.side = rider.stance.opinion.side.opposite()
  changed
}

fn mirrored(rider: Rider) -> Rider {
  Rider {
    ..opposed(rider),
    place: Vector { ..rider.place, x: -rider.place.x },
    drift: Vector { ..rider.drift, x: -rider.drift.x },
  }
}

test "in any crowd, steering favors neither Aye nor No" (seed: Int) {
  (riders, urgency) = (scattered_house(seed), each(0.0, 1.0))
  reflected = one_step(riders.map(mirrored), whip: Vector { x: -3.0 }, urgency: urgency)
  for seat, moved in one_step(riders, whip: Vector { x: 3.0 }, urgency: urgency) {
    expect is_same_move(moved, mirrored(reflected[seat]))
  }
}
