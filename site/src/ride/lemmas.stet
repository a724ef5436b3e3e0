// The longer steps in the ride's proofs, and the rule of what's in force. None of this runs.
part of ride

spec fn crosses_cleanly(from: Vector, to: Vector, index: Int, line: F64) -> Bool {
  if from.y < rock_at(index) and to.y >= rock_at(index) {
    passes_on(if to.x < line { :aye } else { :no }, from, to, index, line)
  }
}

// A stride is under a meter, so both ends of one that passes a rock are beside the island.
proof fn stride_crosses_cleanly(
  vote: Side?,
  from: Vector,
  to: Vector,
  seconds: F64,
  index: Int,
  course: Course,
) {
  require 0 <= index < rock_count and is_on_trail(from) and is_on_trail(to)
  require fits_place(vote, from, index, course.lines[index])
    and is_stride(from, to, seconds, course)
  claim crosses_cleanly(from, to, index, course.lines[index])
}

proof fn has_yet_to_vote(vote: Side?, place: Vector, index: Int, line: F64) {
  require 0 <= index < rock_count and place.y < rock_at(index) - 13.5
  require fits_place(vote, place, index, line)
  claim vote is none
}

// A piece governs a rock just when an earlier bill has passed with it, and no Repeal has since. The
// rock after the last one that's been decided stands for the ride as it is now.
pub proof fn governs_just_when_passed(ride: Ride, rock: Int, piece: Piece) {
  require 0 <= rock <= ride.decided
  claim ride.in_force_at[rock].has(piece)
    == (piece != :repeal and any bill in 0..rock {
      ride.has_passed(bill, piece)
        and every later in bill + 1..rock { not ride.has_passed(later, :repeal) }
    })

  if rock > 0 {
    governs_just_when_passed(ride, rock - 1, piece)
    prove ride.divisions[rock - 1].tally.passes() == (ride.divisions[rock - 1].tally.ayes >= 13)
    prove ride.in_force_at[rock].has(piece)
      == (not ride.has_passed(rock - 1, :repeal)
        and (ride.in_force_at[rock - 1].has(piece) or ride.has_passed(rock - 1, piece)))
  }
}
