// The words that the ride's claims use. None of this runs, and it's kept apart from the code that
// it judges.
part of ride

// A member has a vote at just those rocks that they've reached. They're never on the island at a
// rock, and for 13 meters beyond it they can still be seen on the side that they're counted for.
spec fn fits_place(vote: Side?, place: Vector, index: Int, line: F64) -> Bool {
  (vote is none) == (place.y < rock_at(index))
    and (if is_near_rock(place.y, index, 1.0) { is_off_island(place.x, line) })
    and (if is_near_rock(place.y, index, 13.0) and vote is some(side) {
      (side == :aye) == (place.x < line)
    })
}

// The step from `from` to `to` takes a member past the rock, wholly on this side of its island.
spec fn passes_on(side: Side, from: Vector, to: Vector, index: Int, line: F64) -> Bool {
  from.y < rock_at(index) <= to.y and match side {
    :aye => from.x < line - island_half_width and to.x < line - island_half_width
    :no => from.x > line + island_half_width and to.x > line + island_half_width
  }
}

spec fn Ride.is_heading_for_aye(self, seat: Int) -> Bool {
  if not 0 <= seat < house_size { return false }
  index = min(@decided, rock_count - 1)
  vote = @divisions[index].votes[seat]
  vote == some(Side.aye) or (vote is none and @riders[seat].place.x < @course.lines[index])
}

spec fn Ride.has_passed(self, bill: Int, piece: Piece) -> Bool {
  0 <= bill < @decided
    and @motions[bill].small_print == some(piece)
    and @divisions[bill].tally.ayes >= 13
}

spec fn is_at_reading(ride: Ride) -> Bool {
  identical(ride.riders, ride.reading.riders)
    and identical(ride.horse, ride.reading.horse)
    and identical(ride.house_y, ride.reading.house_y)
    and ride.seconds_on_bill == 0.0
}
