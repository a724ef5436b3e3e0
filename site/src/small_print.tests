// The small print, as it works on whole rides.
import random
import ./helpers { Foregone, ride_opening_with }
import ./horse { Reins }
import ./ride { Ride }

// Looks back from a rock for the bills that passed, as far as the last Repeal.
fn model_in_force(bills: [Foregone], rock: Int) -> List<Piece> {
  var found = List<Piece>()
  for bill in reverse bills[..min(rock, bills.size)] {
    piece = bill.small_print else continue
    if not bill.passes { continue }
    if piece == :repeal { break }
    found.insert(0, piece)
  }

  found
}

test "at every step, what's in force is what has passed since the last Repeal" {
  var rng = random.new(each(1..=16)), bills = List<Foregone>()
  for piece in rng.sample(Piece.all, 6) {
    bills.push(Foregone { small_print: piece, passes: rng.chance(0.7) })
  }

  var ride = ride_opening_with(bills)
  while not ride.is_over() {
    ride.advance(0.05, Reins { gait: :trot })
    expect ride.in_force() == model_in_force(bills, ride.decided)
  }

  expect ride.terms == List.filled_by(8, rock => model_in_force(bills, rock))
}

test "with no hands on day 1, Fog and Boundary pass against the orders, and are repealed" {
  var ride = Ride(1)
  while not ride.is_over() { ride.advance(0.02, Reins {}) }
  expect ride.divisions[..4].map(division => division.tally.ayes) == [12, 16, 12, 16]
  expect ride.terms == [[], [], [:fog], [:fog], [:fog, :boundary], [:fog, :boundary], [], []]
}
