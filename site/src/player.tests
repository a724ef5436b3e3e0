// A simple player, which shows that the game can be won by riding.
import ./controls { reins_toward }
import ./division { Side }
import ./helpers { Foregone, hang_back, ride_opening_with }
import ./house { Party, party_of }
import ./order { Order }
import ./record { entries_of }
import ./ride { Ride }
import ./small_print { Piece }
import ./trail
import ./vector { Vector }

const tick = 0.04

fn side_wanted(ride: Ride, order: Order) -> Side {
  motion = ride.motions[ride.current()]
  match order {
    :carry | :landslide => :aye
    :defeat => :no
    :persuade(_, side) => side
    :dead_heat => if motion.stances.count(it => it.opinion.side == :aye) < 12 { :aye } else { :no }
  }
}

// The player works on the second mildest party of opponents if two are needed, and then the
// mildest. A lone rebel isn't worth the ride.
fn party_to_edge(ride: Ride, order: Order, wanted: Side) -> Party {
  if order is :persuade(seat, _) { return party_of(seat) }
  opponents = ride.riders.filter(rider => rider.stance.opinion.side != wanted)
  parties = Party.all
    .filter(party => opponents.count(rider => party_of(rider.seat) == party) > 1)
    .sorted_by(
      party => opponents
        .filter(it => party_of(it.seat) == party)
        .sum(it => Int(it.stance.opinion.conviction))
    )
  needs_two = opponents.size > 16 or (opponents.size == 16 and order is :carry | :landslide)
  parties[if needs_two and ride.seconds_on_bill > 13.0 { 1 } else { 0 }]
}

// The place to push from is just outside the party.
pub fn place_to_ride(ride: Ride, order: Order) -> Vector {
  wanted = side_wanted(ride, order)
  party = party_to_edge(ride, order, wanted)
  places = ride.riders
    .filter(rider => party_of(rider.seat) == party and rider.stance.opinion.side != wanted)
    .map(rider => rider.place)
  outermost = places.min_by(place => place.x * wanted.direction) else panic("a party has members")
  middle = places.sum(place => place.y) / F64(places.size)
  goal = Vector { x: outermost.x - 2.3 * wanted.direction, y: middle }

  // Cutting straight across would plow through the party, so the player rides wide of it first.
  is_inside = (ride.horse.place.x - outermost.x) * wanted.direction > 0.0
  if not is_inside { return goal }
  Vector { ..goal, y: goal.y + (if ride.horse.place.y < goal.y { -6.0 } else { 6.0 }) }
}

fn orders_met(start: Ride) -> List<Bool> {
  var ride = start
  while not ride.is_over() {
    place = place_to_ride(ride, ride.motions[ride.current()].order)
    ride.advance(tick, reins_toward(ride.horse, place))
  }

  entries_of(ride).map(entry => entry.is_order_met)
}

fn wins_at_each_rock(days: Int) -> List<Int> {
  results = List.filled_by(days, index => orders_met(Ride(index + 1)))
  List.filled_by(trail.rock_count, rock => results.count(met => met[rock]))
}

test "a simple player always wins at the first rock, and usually at each of the others" {
  wins = wins_at_each_rock(20)
  expect wins[0] == 20 and wins.all(count => count >= 10)
}

// The first bill brings the piece in, which leaves six orders a day to meet under it.
fn wins_under(piece: Piece?, days: Int) -> Int {
  var wins = 0
  for day in 1..=days {
    var ride = ride_opening_with([Foregone { small_print: piece }], day: day)
    hang_back(edit ride, 1)
    wins += orders_met(ride)[1..].count(is_met => is_met)
  }

  wins
}

test "under any one piece, a simple player still meets most orders" {
  expect wins_under(each(Piece.all), 10) > 30
}
