import ./controls { reins_toward }
import ./helpers { Foregone, ride_opening_with }
import ./horse { Reins }

fn step_and_listen(edit ride: Ride, reins: Reins) -> List<Cue> {
  before = noises_of(ride)
  ride.advance(0.02, reins)
  cues_since(before, ride)
}

// What's heard while the Whip hangs back, until the House has got this far.
fn listen_until(edit ride: Ride, house_y: F64) -> List<Cue> {
  var heard = List<Cue>()
  while ride.house_y < house_y { heard += step_and_listen(edit ride, Reins { gait: :trot }) }
  heard
}

fn without_hooves_or_votes(heard: [Cue]) -> List<Cue> {
  heard.filter(cue => cue is not :hoofbeats | :aye | :no)
}

test "a lost vote is counted down, called out and then groaned at once" {
  var ride = Ride(1)
  heard = listen_until(edit ride, 290.0)
  expect heard.has(:hoofbeats) and heard.has(:aye) and heard.has(:no)
  expect without_hooves_or_votes(heard) == [:countdown, :countdown, :countdown, :countdown, :groan]
}

test "a bill that passes as ordered is counted down, and then gets one fanfare" {
  var ride = ride_opening_with([Foregone { small_print: :long_whip }])
  heard = listen_until(edit ride, 290.0)
  expect without_hooves_or_votes(heard)
    == [:countdown, :countdown, :countdown, :countdown, :fanfare]
}

test "when the Whip rides at a member, there's no grumble until someone digs in, and then one" {
  var ride = Ride(1), heard = List<Cue>()
  nearest = ride.riders.sorted_by(rider => (rider.place - ride.horse.place).length())[0].seat
  while ride.riders.all(rider => rider.temper is :willing(_)) {
    expect not heard.has(:grumble) and ride.decided == 0
    heard += step_and_listen(edit ride, reins_toward(ride.horse, ride.riders[nearest].place))
  }

  // It isn't repeated while they stay dug in.
  heard += step_and_listen(edit ride, Reins {})
  expect heard.count(cue => cue == :grumble) == 1
}

test "the last result isn't sounded again when a bill is ridden again" {
  var ride = Ride(1)
  _ = listen_until(edit ride, 290.0)
  ride.ride_again()
  expect ride.decided == 1 and ride.house_y < 280.0
  expect Set.of(listen_until(edit ride, 400.0)) == Set.of([Cue.hoofbeats])
}
