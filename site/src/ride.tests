import random
import ./controls { reins_toward }
import ./helpers { Foregone, hang_back, ride_opening_with }
import ./horse { Gait }
import ./trail

const tick = 0.05

// The side on which a straight line from one hoofprint to the next passes a rock, if it does.
fn side_passed(from: Vector, to: Vector, rock: Vector) -> Side? {
  if not from.y < rock.y <= to.y { return none }
  x = from.x + (to.x - from.x) * (rock.y - from.y) / (to.y - from.y)
  expect (x - rock.x).abs() > trail.island_half_width
  if x < rock.x { :aye } else { :no }
}

test "however wildly the Whip rides, the votes are those that a watcher at each rock would see" {
  day = each(1..=8)
  var ride = Ride(day), rng = random.new(day), reins = Reins {}
  var seen = List.filled(rock_count, List<Side?>.filled(house_size, none))
  var stood = Map<Int, Vector>()
  while not ride.is_over() {
    if rng.chance(0.05) {
      reins = Reins { heading: rng.normal(), gait: Gait.all[rng.below(4)] }
    }

    before = ride.riders.map(rider => rider.place)
    ride.advance(tick, reins)
    expect ride.house_y < rock_at(rock_count - 1) + 30.0

    // A rock can only move while nobody is near it, and this leaves 200 meters to spare.
    expect ride.riders.all(rider => (rider.place.y - ride.house_y).abs() < 23.0)
    for seat, rider in ride.riders {
      expect rider.place.y > before[seat].y and rider.place.x.abs() < trail.half_width
      for index in 0..rock_count {
        side = side_passed(before[seat], rider.place, ride.course.rock(index)) else continue
        expect stood.get_or_insert(index, ride.course.rock(index)) == ride.course.rock(index)
        seen[index][seat] = side
      }
    }
  }

  expect ride.divisions.map(division => division.votes) == seen
  expect stood.all((index, rock) => ride.course.rock(index) == rock)
}

test "a House that's left alone votes as it thinks, but for rebels whose friends draw them back" {
  var ride = Ride(each(1..=8))
  while not ride.is_over() { ride.advance(tick, Reins { gait: :trot }) }
  for index, motion in ride.motions {
    expect not motion.order.is_met(ride.divisions[index])
    for seat, vote in ride.divisions[index].votes {
      is_rebel =
        ride.in_force_at[index].has(:free_vote) and [motion.rebels.0, motion.rebels.1].has(seat)
      expect is_rebel or vote == some(motion.stances[seat].opinion.side)
    }
  }
}

test "the first bill is heading for a tie" (day: Int) {
  expect Ride(day).forecast() == Tally { ayes: 12, noes: 12 }
}

test "the forecast keeps the votes that are cast, and the clock counts down to each rock" {
  var ride = Ride(1)
  for index in 0..rock_count {
    while ride.house_y < 260.0 * F64(index) + 205.0 { ride.advance(tick, Reins { gait: :trot }) }
    expect ride.current() == index and ride.seconds_to_rock() == 6
    while not ride.divisions[index].is_complete() { ride.advance(tick, Reins { gait: :trot }) }
    expect ride.forecast() == ride.divisions[index].tally
  }
}

test "nobody digs in while the Whip keeps away, at the back by the fence" {
  var ride = Ride(each(1..=8))
  while not ride.is_over() {
    ride.advance(tick, Reins { heading: if ride.house_y > 40.0 { 1.0 } else { 0.0 }, gait: :trot })
    expect ride.riders.all(rider => rider.temper is :willing(_))
  }
}

test "a Whip who rides at a member makes them dig in, even in the first scramble" {
  var ride = Ride(each(1..=8))
  nearest = ride.riders.sorted_by(rider => (rider.place - ride.horse.place).length())[0].seat
  while ride.riders[nearest].temper is :willing(_) {
    ride.advance(tick, reins_toward(ride.horse, ride.riders[nearest].place))
    expect ride.seconds_on_bill < 3.5
  }
}

test "under Boundary, a member 1 meter right of the middle is an Aye, and one 4 meters right a No" {
  (x, side, tally) = each((1.0, Side.aye, Tally { ayes: 24 }), (4.0, Side.no, Tally { noes: 24 }))
  var ride = ride_opening_with([Foregone { small_print: :boundary }])
  hang_back(edit ride, 1)
  while ride.house_y < 400.0 { ride.advance(tick, Reins { gait: :trot }) }
  for edit rider in ride.riders { rider.place.x = x }
  expect ride.forecast() == tally

  // Whatever they think, they're all held there until the island comes between the two sides.
  while ride.decided == 1 {
    for edit rider in ride.riders {
      if rider.place.y < 507.0 { rider.place.x = x }
    }

    ride.advance(tick, Reins { gait: :trot })
  }

  expect ride.divisions[1].votes.all(vote => vote == some(side))
}

// The Whip weaves through the House at every gait. The reins go by the House's place alone, so the
// same start always gives the same ride.
fn weave(edit ride: Ride) {
  gait = Gait.all[(ride.house_y / 17.0).to_int_clamped() % 4]
  ride.advance(tick, Reins { heading: (ride.house_y / 13.0).sin(), gait })
}

test "a bill that's ridden again starts as it did, and the same riding then ends the day the same" {
  (day, bill) = (each(1, 2, 12), each(0..rock_count))
  var ride = Ride(day)
  while ride.decided < bill { weave(edit ride) }
  var first_time = copy ride
  while ride.seconds_to_rock() > 3 { ride.advance(tick, Reins { heading: -0.3, gait: :charge }) }
  ride.ride_again()
  expect ride == Ride { ..first_time, ridden_again: bill }

  while not ride.is_over() { weave(edit ride) }
  while not first_time.is_over() { weave(edit first_time) }
  expect ride == Ride { ..first_time, ridden_again: bill }
}

test "riding again gives one member back four seconds of digging in, and another their calm" {
  var ride = Ride(1)
  while not ride.divisions[0].is_complete() { ride.advance(tick, Reins {}) }
  ride.riders[0].temper = :dug_in(4.0)
  ride.advance(0.0, Reins {})
  expect ride.decided == 1 and ride.riders[1].temper == :willing(0.0)

  while ride.seconds_to_rock() > 15 {
    ride.advance(tick, reins_toward(ride.horse, ride.riders[1].place))
  }

  expect ride.riders[0].temper is :willing(_) and ride.riders[1].temper is :dug_in(_)
  ride.ride_again()
  expect ride.riders[0].temper == :dug_in(4.0) and ride.riders[1].temper == :willing(0.0)
}

fn expect_no_riding_again(ride: Ride, reason: SecondChance) {
  var tried = copy ride
  tried.ride_again()
  expect ride.second_chance() == reason and tried == ride
}

test "the second chance is used just once, on that bill or any later one" {
  var ride = Ride(1)
  hang_back(edit ride, 1)
  ride.ride_again()
  while not ride.is_over() {
    ride.advance(tick, Reins {})
    expect_no_riding_again(ride, :used)
  }
}

test "the second chance waits from when the first member reaches a rock until the next bill" {
  var ride = Ride(each(1, 12))
  while not ride.is_over() {
    weave(edit ride)
    if ride.riders.any(rider => rider.place.y >= rock_at(ride.current())) {
      expect_no_riding_again(ride, :votes_cast)
    } else {
      expect ride.second_chance() == :available
    }
  }
}
