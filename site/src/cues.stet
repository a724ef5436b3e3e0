// Which sounds are due, going by what has changed in a ride.
import ./horse { meters_per_stride }
import ./ride { Ride }

pub type Cue = hoofbeats | aye | no | grumble | countdown | fanfare | groan

// Running totals of the things that make a noise.
pub type Noises {
  strides: Int,
  ayes: Int,
  noes: Int,
  dug_in: Int,
  seconds_to_rock: Int,
  decided: Int,
}

pub fn noises_of(ride: Ride) -> Noises {
  Noises {
    strides: (ride.horse.place.y / meters_per_stride).to_int_clamped(),
    ayes: ride.divisions.sum(division => division.tally.ayes),
    noes: ride.divisions.sum(division => division.tally.noes),
    dug_in: ride.riders.count(rider => rider.temper is :dug_in(_)),
    seconds_to_rock: ride.seconds_to_rock(),
    decided: ride.decided,
  }
}

pub fn cues_since(before: Noises, ride: Ride) -> List<Cue> {
  now = noises_of(ride)
  var cues = List<Cue>()
  if now.strides > before.strides { cues.push(:hoofbeats) }
  if now.ayes > before.ayes { cues.push(:aye) }
  if now.noes > before.noes { cues.push(:no) }
  if now.dug_in > before.dug_in { cues.push(:grumble) }
  if now.seconds_to_rock < before.seconds_to_rock and now.seconds_to_rock is 2..=5 {
    cues.push(:countdown)
  }

  for index in before.decided..now.decided {
    cues.push(
      if ride.motions[index].order.is_met(ride.divisions[index]) { :fanfare } else { :groan }
    )
  }

  cues
}
