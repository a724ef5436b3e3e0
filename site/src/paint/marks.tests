import ../horse { Reins }

test "each member calls out their own vote once past the rock, and then falls quiet" {
  var ride = Ride(1)
  rock = ride.divisions[0].rock
  while ride.house_y < rock { ride.advance(0.02, Reins {}) }
  for rider in ride.riders {
    side: Side = if rider.place.x < 0.0 { :aye } else { :no }
    expect fresh_vote(ride, rider) == (if rider.place.y >= rock { some(side) } else { none })
  }

  while ride.house_y < rock + 40.0 { ride.advance(0.02, Reins {}) }
  expect ride.riders.all(rider => fresh_vote(ride, rider) is none)
}

test "at every rock, a member calls out the side that they're riding on, and no other" {
  var ride = Ride(each(1..=3))
  while not ride.is_over() {
    ride.advance(0.05, Reins { heading: (ride.house_y / 30.0).sin() })
    for rider in ride.riders {
      is_calling = rider.place.y >= 260.0 and rider.place.y.floor_mod(260.0) < 14.0
      side: Side = if rider.place.x < ride.course.line_at(rider.place.y) { :aye } else { :no }
      expect fresh_vote(ride, rider) == (if is_calling { some(side) } else { none })
    }
  }
}
