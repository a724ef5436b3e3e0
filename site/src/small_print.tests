// The small print, as it works on whole rides.
import random
import ./controls { reins_toward }
import ./helpers { Foregone, hang_back, ride_opening_with }
import ./horse { Reins }
import ./house { seats }
import ./record { entries_of }
import ./ride { Ride }

// Looks back from a rock for the bills that passed, as far as the last Repeal.
fn model_in_force(bills: [Foregone], rock: Int) -> List<Piece> {
  var found = List<Piece>()
  for bill in reverse bills[..min(rock, bills.size)] {
    piece = bill.small_print else continue
    if not bill.passes { continue }
    if piece == :repeal { break }
    found.insert(0, piece)
  }

  found
}

test "at every step, what's in force is what has passed since the last Repeal" {
  var rng = random.new(each(1..=16)), bills = List<Foregone>()
  for piece in rng.sample(Piece.all, 6) {
    bills.push(Foregone { small_print: piece, passes: rng.chance(0.7) })
  }

  var ride = ride_opening_with(bills)
  while not ride.is_over() {
    ride.advance(0.05, Reins { gait: :trot })
    expect ride.in_force() == model_in_force(bills, ride.decided)
    for rock, line in ride.course.lines {
      expect (line == 3.0) == model_in_force(bills, min(rock, ride.decided)).has(:boundary)
    }
  }

  expect ride.in_force_at == List.filled_by(8, rock => model_in_force(bills, rock))
}

test "with no hands on day 1, Fog and Boundary pass against the orders, and are repealed" {
  var ride = Ride(1)
  while not ride.is_over() { ride.advance(0.02, Reins {}) }
  expect ride.divisions[..4].map(division => division.tally.ayes) == [12, 16, 12, 16]
  expect ride.in_force_at == [[], [], [:fog], [:fog], [:fog, :boundary], [:fog, :boundary], [], []]
  expect ride.course.lines == [0.0, 0.0, 0.0, 0.0, 3.0, 3.0, 0.0]
  expect ride.divisions[4..6].map(division => division.tally.passes()) == [false, true]
}

// The Whip rides at one member after another, near the end of the last of these bills. For each
// member who digs in during its last two seconds, this gives how many seconds they stay so.
fn sulks_across_decision(opening: [Foregone]) -> List<F64> {
  var ride = ride_opening_with(opening), tempers = List<List<Bool>>(), decided_at = 0
  hang_back(edit ride, opening.size - 1)
  rock = ride.divisions[opening.size - 1].rock
  while ride.house_y < rock + 150.0 {
    willing = ride.riders.filter(rider => rider.temper is :willing(_))
    nearest = willing.min_by(it => (it.place - ride.horse.place).length()) else panic("one is calm")
    is_chasing = rock - 30.0 < ride.house_y < rock + 15.0
    ride.advance(0.05, if is_chasing { reins_toward(ride.horse, nearest.place) } else { Reins {} })
    tempers.push(ride.riders.map(rider => rider.temper is :dug_in(_)))
    if ride.decided < opening.size { decided_at = tempers.size }
  }

  var lengths = List<F64>()
  for seat in seats {
    start = List
        .filled_by(40, back => decided_at - 1 - back)
        .first_where(step => tempers[step][seat] and not tempers[step - 1][seat])
      else continue
    steps = tempers[start..].find_where(row => not row[seat]) else panic("everyone calms down")
    lengths.push(0.05 * F64(steps))
  }

  lengths
}

test "a member who digs in just before Sulks passes, or is repealed, keeps their time" {
  (sulks, repeal) = (Foregone { small_print: :sulks }, Foregone { small_print: :repeal })
  (before_sulks, before_repeal) =
    (sulks_across_decision([sulks]), sulks_across_decision([sulks, repeal]))
  expect not before_sulks.is_empty() and before_sulks.all(seconds => seconds.is_near(6.0, 0.06))
  expect not before_repeal.is_empty() and before_repeal.all(seconds => seconds.is_near(10.0, 0.06))
}

test "the horse is in Mud from the step in which it passes to the one in which it's repealed" {
  bills = [
    Foregone { small_print: :mud, passes: each(true, false) },
    Foregone { small_print: :repeal },
  ]
  var ride = ride_opening_with(bills)
  while ride.house_y < 600.0 {
    ride.advance(0.05, Reins {})
    expect ride.horse.turning_radius()
      == (if bills[0].passes and ride.decided == 1 { 12.0 } else { 8.0 })
  }
}

test "if day 1's fifth bill passes, two members think again about the sixth, and aren't marked" {
  // The fifth bill is made sure of, and the rest of the day is as it was dealt.
  var motions = Ride(1).motions
  for edit stance in motions[4].stances { stance.opinion.side = :aye }
  var ride = Ride.with_motions(1, motions)
  hang_back(edit ride, 5)

  noes = ride.riders.filter(rider => rider.stance.opinion.side == :no)
  (friends, others) = (noes.filter(it => it.seat / 4 == 4), noes.filter(it => it.seat / 4 != 4))
  expect friends.size == 3 and others.map(rider => rider.stance.opinion.conviction) == [1]
  defectors = ride.riders[16..20].filter(rider => rider.stance.opinion.side == :aye)
  expect defectors.map(rider => rider.stance.opinion.conviction) == [1]

  hang_back(edit ride, 6)
  expect entries_of(ride)[5].noes == noes.map(rider => rider.seat)
  expect entries_of(ride)[5].turned.is_empty()

  // The sixth bill is a Repeal.
  expect ride.riders.map(rider => rider.stance) == motions[6].stances
}

test "a rebel who votes with their friends after all is marked, and so is nobody else" {
  var ride = ride_opening_with([Foregone { small_print: :free_vote }], day: 9)
  hang_back(edit ride, 2)
  (rebels, entry) = (ride.motions[1].rebels, entries_of(ride)[1])
  [seat] = entry.turned else panic("one member is marked")
  expect [rebels.0, rebels.1].has(seat)
  expect entry.vote_of(seat) == ride.motions[1].stances[seat].opinion.side
}
