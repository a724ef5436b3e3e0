import ../horse { Gait, Reins }

test "each member calls out their own vote once past the rock, and then falls quiet" {
  var ride = Ride(1)
  rock = ride.divisions[0].rock
  while ride.house_y < rock { ride.advance(0.02, Reins {}) }
  for rider in ride.riders {
    side: Side = if rider.place.x < 0.0 { :aye } else { :no }
    expect fresh_vote(ride, rider) == (if rider.place.y >= rock { some(side) } else { none })
  }

  while ride.house_y < rock + 40.0 { ride.advance(0.02, Reins {}) }
  expect ride.riders.all(rider => fresh_vote(ride, rider) is none)
}

test "at every rock, a member calls out the side that they're riding on, and no other" {
  var ride = Ride(each(1..=3))
  while not ride.is_over() {
    ride.advance(0.05, Reins { heading: (ride.house_y / 30.0).sin() })
    for rider in ride.riders {
      is_calling = rider.place.y >= 260.0 and rider.place.y.floor_mod(260.0) < 14.0
      side: Side = if rider.place.x < 0.0 { :aye } else { :no }
      expect fresh_vote(ride, rider) == (if is_calling { some(side) } else { none })
    }
  }
}

test "the dotted guide is the path that the horse really takes, at each gait" {
  (gait, direction) = (each(Gait.all), each(-1.0, 1.0))
  var horse = Horse { place: Vector {}, heading: each(0.0, 0.3), gait }
  guide = tightest_turn(horse, direction)
  var prints: List<Vector> = [horse.place]
  for _ in 0..700 {
    horse.advance(0.002, Reins { heading: 9.0 * direction, gait }, horse.place.y)
    prints.push(horse.place)
  }

  expect guide.all(dot => prints.any(print => (print - dot).length() < 0.05))
}
