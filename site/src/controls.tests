import ./division { Side }
import ./house { Party, party_of }
import ./record { entries_of }
import ./ride { Ride }
import ./trail

const tick = 0.04

fn holding(codes: List<Text>) -> Reins { reins_for_keys(Set.of(codes)) }

expect holding([]) == Reins { heading: 0.0, gait: :gallop }
expect holding(["ArrowLeft", "KeyA", "KeyW"]) == Reins { heading: -0.55, gait: :charge }
expect holding(["KeyD", "ArrowDown"]) == Reins { heading: 0.55, gait: :trot }
expect holding(["ArrowLeft", "ArrowRight", "ArrowUp", "KeyS"]) == holding([])

test "C asks for a canter, unless just one of the other paces is asked for" {
  (up, down) = (each("ArrowUp", "KeyW"), each("ArrowDown", "KeyS"))
  expect holding(["KeyC"]) == Reins { heading: 0.0, gait: :canter }
  expect holding(["KeyC", "KeyA"]) == Reins { heading: -0.55, gait: :canter }
  expect holding(["KeyC", up]).gait == :charge and holding([down, "KeyC"]).gait == :trot
  expect holding([up, "KeyC", down]).gait == :canter
}

test "a horse that's led to a place gets there, and settles into a gallop" {
  var target = Vector { x: each(-11.0, 0.0, 4.0), y: each(-9.0, 0.0, 9.0) }
  var horse = Horse { place: Vector {} }
  for step in 0..150 {
    horse.advance(tick, reins_toward(horse, target), F64(step) * tick * trail.house_pace)
    target.y += tick * trail.house_pace
  }

  expect (horse.place - target).length() < 1.5 and horse.gait == :gallop
}

// What follows is a simple player, which shows that the game can be won by riding.

fn side_wanted(ride: Ride) -> Side {
  motion = ride.motions[ride.current()]
  match motion.order {
    :carry | :landslide => :aye
    :defeat => :no
    :persuade(_, side) => side
    :dead_heat => if motion.stances.count(it => it.opinion.side == :aye) < 12 { :aye } else { :no }
  }
}

// The player works on the second mildest party of opponents if two are needed, and then the
// mildest.
fn party_to_edge(ride: Ride, wanted: Side) -> Party {
  order = ride.motions[ride.current()].order
  if order is :persuade(seat, _) { return party_of(seat) }
  opponents = ride.riders.filter(rider => rider.stance.opinion.side != wanted)
  parties = Party.all
    .filter(party => opponents.any(rider => party_of(rider.seat) == party))
    .sorted_by(
      party => opponents
        .filter(it => party_of(it.seat) == party)
        .sum(it => Int(it.stance.opinion.conviction))
    )
  needs_two = opponents.size > 16 or (opponents.size == 16 and order is :carry | :landslide)
  parties[if needs_two and ride.seconds_on_bill > 13.0 { 1 } else { 0 }]
}

// The place to push from is just outside the party.
fn place_to_ride(ride: Ride) -> Vector {
  wanted = side_wanted(ride)
  party = party_to_edge(ride, wanted)
  places = ride.riders.filter(rider => party_of(rider.seat) == party).map(rider => rider.place)
  outermost = places.min_by(place => place.x * wanted.direction) else panic("a party has members")
  goal = Vector { x: outermost.x - 2.3 * wanted.direction, y: places.sum(place => place.y) / 4.0 }

  // Cutting straight across would plow through the party, so the player rides wide of it first.
  is_inside = (ride.horse.place.x - outermost.x) * wanted.direction > 0.0
  if not is_inside { return goal }
  Vector { ..goal, y: goal.y + (if ride.horse.place.y < goal.y { -6.0 } else { 6.0 }) }
}

fn orders_met(day: Int) -> List<Bool> {
  var ride = Ride(day)
  while not ride.is_over() {
    ride.advance(tick, reins_toward(ride.horse, place_to_ride(ride)))
  }

  entries_of(ride).map(entry => entry.is_order_met)
}

fn wins_at_each_rock(days: Int) -> List<Int> {
  results = List.filled_by(days, index => orders_met(index + 1))
  List.filled_by(trail.rock_count, rock => results.count(met => met[rock]))
}

test "a simple player always wins at the first rock, and usually at each of the others" {
  wins = wins_at_each_rock(20)
  expect wins[0] == 20 and wins.all(count => count >= 10)
}
