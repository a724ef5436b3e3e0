// The longer steps in the ride's proofs, and the rule of what's in force. None of this runs.
part of ride

spec fn crosses_cleanly(from: Vector, to: Vector, index: Int, line: F64) -> Bool {
  if from.y < rock_at(index) and to.y >= rock_at(index) {
    passes_on(if to.x < line { :aye } else { :no }, from, to, index, line)
  }
}

// A member moves under a meter in a step, so both ends of one that passes a rock are beside the
// island.
proof fn stride_crosses_cleanly(
  vote: Side?,
  from: Vector,
  to: Vector,
  seconds: F64,
  index: Int,
  course: Course,
) {
  require 0 <= index < rock_count and is_on_trail(from) and is_on_trail(to)
  require fits_place(vote, from, index, course.lines[index])
    and is_stride(from, to, seconds, course)
  claim crosses_cleanly(from, to, index, course.lines[index])
}

// `places` are where the members have got to, one step on from `ride`.
proof fn everyone_crosses_cleanly(ride: Ride, places: [Vector], seconds: F64) {
  require places.size == house_size
  require every seat in 0..house_size {
    is_on_trail(places[seat])
      and is_stride(ride.riders[seat].place, places[seat], seconds, ride.course)
  }

  claim every index in 0..rock_count {
    every seat in 0..house_size {
      crosses_cleanly(ride.riders[seat].place, places[seat], index, ride.course.lines[index])
    }
  } by {
    stride_crosses_cleanly(
      ride.divisions[index].votes[seat],
      ride.riders[seat].place,
      places[seat],
      seconds,
      index,
      ride.course,
    )
  }
}

// Nobody has reached the island of the rock after the one that's being decided.
spec fn is_short_of_next_island(ride: Ride) -> Bool {
  every rider in ride.riders {
    rider.place.y < rock_at(ride.decided + 1) - island_half_length
  }
}

// So the next bill is read with no vote cast on it, or on any after it.
proof fn later_rocks_have_no_votes(ride: Ride) {
  require is_short_of_next_island(ride)
  claim every index in ride.decided + 1..rock_count {
    every seat in 0..house_size {
      ride.riders[seat].place.y < rock_at(index) - island_half_length
        and ride.divisions[index].votes[seat] is none
    }
  } by {
    cases ride.decided
    cases index
  }
}

// Nobody is near a later rock, so everyone still fits their place wherever those are moved to.
proof fn everyone_fits_moved_rocks(ride: Ride, moved: Course) {
  require ride.decided < rock_count and is_short_of_next_island(ride)
  require every index in 0..=ride.decided {
    identical(moved.lines[index], ride.course.lines[index])
  }

  claim every index in 0..rock_count {
    every seat in 0..house_size {
      fits_place(
        ride.divisions[index].votes[seat],
        ride.riders[seat].place,
        index,
        moved.lines[index],
      )
    }
  } by {
    later_rocks_have_no_votes(ride)
  }
}

// A piece governs a rock just when an earlier bill has passed with it, and no Repeal has since. The
// rock after the last one that's been decided stands for the ride as it is now.
pub proof fn governs_just_when_passed(ride: Ride, rock: Int, piece: Piece) {
  require 0 <= rock <= ride.decided
  claim ride.in_force_at[rock].has(piece)
    == (piece != :repeal and any bill in 0..rock {
      ride.has_passed(bill, piece)
        and every later in bill + 1..rock { not ride.has_passed(later, :repeal) }
    })

  if rock > 0 {
    governs_just_when_passed(ride, rock - 1, piece)
    prove ride.divisions[rock - 1].tally.passes() == (ride.divisions[rock - 1].tally.ayes >= 13)
    prove ride.in_force_at[rock].has(piece)
      == (not ride.has_passed(rock - 1, :repeal)
        and (ride.in_force_at[rock - 1].has(piece) or ride.has_passed(rock - 1, piece)))
  }
}
