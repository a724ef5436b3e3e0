// The lie of the land. Distances are in meters.
import ./small_print { Piece }
import ./vector { Vector }

pub const half_width = 13.0  // From the middle of the trail to either fence.
pub const house_pace = 10.0  // In meters a second.
pub const rock_count = 7
pub const leg_length = 260.0  // From one rock to the next.

// At each rock, the trail forks round an island that tapers to a point at both ends.
pub const island_half_width = 2.6
pub const island_half_length = 14.0

// The longest time, in seconds, that's ridden in one go. Nobody can jump an island in that.
pub type Step = F64 where 0.0 <= it <= 0.05

// A horse's middle stays this far from a fence or an island.
const clearance = 0.7

// The trail has no end, but floats stop growing long before 1e20. This rules out NaN too.
pub fn is_on_trail(place: Vector) -> Bool {
  -half_width < place.x < half_width and -100.0 <= place.y <= 1e20
}

// How far along the trail a rock stands. The first has index 0.
pub fn rock_at(index: Int) -> F64 { (F64(index) + 1.0) * leg_length }

// How far right of the trail's middle a rock stands, with the dashed line that leads up to it.
pub type Line = F64 where it == 0.0 or it == 3.0

pub fn line_under(in_force: [Piece]) -> Line {
  if in_force.has(:boundary) { 3.0 } else { 0.0 }
}

// The line of each rock.
pub data Course { lines: [Line; rock_count] = [0.0; rock_count] }

pub fn Course.rock(self, index: Int) -> Vector { Vector { x: @lines[index], y: rock_at(index) } }

// Puts the rock with this index, and each after it, on the line.
pub fn Course.move_rocks(edit self, first: Int, line: Line) {
  require 0 <= first <= rock_count
  claim every index in 0..rock_count {
    identical(@lines[index], if index < first { old @lines[index] } else { line })
  }

  for index in first..rock_count { @lines[index] = line }
}

// A rock's line runs as far as the end of its island, where the next rock's begins.
pub fn Course.line_at(self, y: F64) -> Line {
  claim every index in 0..rock_count {
    if is_near_rock(y, index, 13.0) { identical(result, @lines[index]) }
  }

  claim any index in 0..rock_count { result == @lines[index] }

  for index in 0..rock_count - 1 {
    if y < rock_at(index) + island_half_length { return @lines[index] }
  }

  @lines[rock_count - 1]
}

pub spec fn is_near_rock(y: F64, index: Int, meters: F64) -> Bool {
  rock_at(index) - meters <= y <= rock_at(index) + meters
}

// How much of an island's full width there is at this point of the trail, from 0 to 1.
pub fn island_share(y: F64) -> F64 {
  claim 0.0 <= result <= 1.001
  claim every index in 0..rock_count {
    if is_near_rock(y, index, 13.0) { result > 0.01 }
  }

  claim every index in 0..rock_count {
    if is_near_rock(y, index, 1.0) { result > 0.9 }
  }

  if not 0.0 < y < rock_at(rock_count) { return 0.0 }
  nearest_rock = (y / leg_length).round().clamp(1.0, F64(rock_count)) * leg_length
  nearness = max(0.0, 1.0 - (y - nearest_rock).abs() / island_half_length)
  prove every index in 0..rock_count {
    if is_near_rock(y, index, 13.0) { nearness > 0.07 }
  } by {
    cases index
  }

  prove every index in 0..rock_count {
    if is_near_rock(y, index, 1.0) { nearness > 0.92 }
  } by {
    cases index
  }

  nearness * nearness * (3.0 - 2.0 * nearness)
}

// Where a horse ends up if it tries to move across the trail from `from` to `to`. The fences stop
// it, and an island keeps it on the side that it came from.
pub fn Course.move_across(self, from: F64, to: F64, y: F64) -> F64 {
  require not to.is_nan()
  claim result.abs() < half_width
  claim every index in 0..rock_count { @keeps_to_branch(from, result, y, index) }
  claim if is_unhindered(from, to, @line_at(y)) { result == to }

  kept_off_island(from, to, @line_at(y), island_share(y))
}

// `share` is how much of its full width the island has here.
fn kept_off_island(from: F64, to: F64, line: Line, share: F64) -> F64 {
  require not to.is_nan() and 0.0 <= share <= 1.001
  claim result.abs() < half_width
  claim if share > 0.01 { (result < line) == (from < line) }
  claim if share > 0.9 { is_off_island(result, line) }
  claim if is_unhindered(from, to, line) { result == to }

  outer = half_width - clearance
  inner = share * (island_half_width + clearance)
  if inner == 0.0 { return to.clamp(-outer, outer) }
  if from < line { to.clamp(-outer, line - inner) } else { to.clamp(line + inner, outer) }
}

// The move keeps to one side, well clear of the island and the fence.
spec fn is_unhindered(from: F64, to: F64, line: F64) -> Bool {
  (line + 3.4 <= to <= 12.0 and from >= line) or (-12.0 <= to <= line - 3.4 and from < line)
}

// Nobody changes sides within 13 meters of a rock, or is on its island within a meter of it.
pub spec fn Course.keeps_to_branch(self, from: F64, to: F64, y: F64, index: Int) -> Bool {
  (if is_near_rock(y, index, 13.0) { (to < @lines[index]) == (from < @lines[index]) })
    and (if is_near_rock(y, index, 1.0) { is_off_island(to, @lines[index]) })
}

pub spec fn is_off_island(x: F64, line: F64) -> Bool {
  x < line - island_half_width or x > line + island_half_width
}

expect Course {}.move_across(-1.0, 1.0, 100.0) == 1.0

expect Course {}.move_across(-1.0, 1.0, rock_at(each(0..rock_count)) + each(-14.0, 14.0, 130.0))
  == 1.0

expect Course {}.move_across(-12.0, -20.0, 100.0).is_near(-12.3, 1e-9)
expect Course {}.move_across(-4.0, 5.0, rock_at(0)).is_near(-3.3, 1e-9)
expect Course {}.move_across(0.0, 0.0, rock_at(6)).is_near(3.3, 1e-9)
expect island_share(0.0) == 0.0 and island_share(rock_at(rock_count)) == 0.0

test "a rock that stands to the right takes its island along, and leaves the fences" {
  course = Course { lines: [0.0, 3.0, 0.0, 0.0, 0.0, 0.0, 3.0] }
  rock = rock_at(each(1, 6))

  // The island runs from 0.4 to 5.6, and a horse's middle keeps 0.7 from it.
  expect course.move_across(1.0, 4.0, rock).is_near(-0.3, 1e-9)
  expect course.move_across(4.0, 1.0, rock).is_near(6.3, 1e-9)
  expect course.move_across(9.0, 20.0, rock).is_near(12.3, 1e-9)
  expect course.move_across(-9.0, -20.0, rock).is_near(-12.3, 1e-9)
  expect course.move_across(1.0, 1.0, rock_at(each(0, 2))).is_near(3.3, 1e-9)
  expect [273.0, 275.0, 533.0, 535.0].map(y => course.line_at(y)) == [0.0, 3.0, 3.0, 0.0]
}
