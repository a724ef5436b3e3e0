import ./horse { Reins }

test "a lost vote is counted down, called out and then groaned at once" {
  var ride = Ride(1), heard = List<Cue>()
  while ride.house_y < 290.0 {
    before = noises_of(ride)
    ride.advance(0.02, Reins { gait: :trot })
    heard += cues_since(before, ride)
  }

  expect heard.has(:hoofbeats) and heard.has(:aye) and heard.has(:no)
  heard.retain(cue => cue is not :hoofbeats | :aye | :no)
  expect heard == [:countdown, :countdown, :countdown, :countdown, :groan]
}

test "the last result isn't sounded again when a bill is ridden again" {
  var ride = Ride(1), heard = List<Cue>()
  while ride.house_y < 290.0 { ride.advance(0.02, Reins { gait: :trot }) }
  ride.ride_again()
  expect ride.decided == 1 and ride.house_y < 280.0
  while ride.house_y < 400.0 {
    before = noises_of(ride)
    ride.advance(0.02, Reins { gait: :trot })
    heard += cues_since(before, ride)
  }

  expect Set.of(heard) == Set.of([Cue.hoofbeats])
}
