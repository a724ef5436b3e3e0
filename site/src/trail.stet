// The lie of the land. Distances are in meters.

pub const half_width = 13.0  // From the middle of the trail to either fence.
pub const house_pace = 10.0  // In meters a second.
pub const rock_count = 7
pub const leg_length = 260.0  // From one rock to the next.

// At each rock, the trail forks round an island that tapers to a point at both ends.
pub const island_half_width = 2.6
pub const island_half_length = 14.0

// A horse's middle stays this far from a fence or an island.
const clearance = 0.7

// How far along the trail a rock stands. The first has index 0.
pub fn rock_at(index: Int) -> F64 { (F64(index) + 1.0) * leg_length }

// How much of an island's full width there is at this point of the trail, from 0 to 1.
pub fn island_share(y: F64) -> F64 {
  nearest_rock = (y / leg_length).round().clamp(1.0, F64(rock_count)) * leg_length
  nearness = max(0.0, 1.0 - (y - nearest_rock).abs() / island_half_length)
  nearness * nearness * (3.0 - 2.0 * nearness)
}

// Where a horse ends up if it tries to move across the trail from `from` to `to`. The fences stop
// it, and an island keeps it on the side that it came from.
pub fn move_across(from: F64, to: F64, y: F64) -> F64 {
  outer = half_width - clearance
  inner = island_share(y) * (island_half_width + clearance)
  if inner == 0.0 { return to.clamp(-outer, outer) }
  if from < 0.0 { to.clamp(-outer, -inner) } else { to.clamp(inner, outer) }
}

expect move_across(-1.0, 1.0, 100.0) == 1.0
expect move_across(-12.0, -20.0, 100.0).is_near(-12.3, 1e-9)
expect move_across(-4.0, 5.0, rock_at(0)).is_near(-3.3, 1e-9)
expect move_across(0.0, 0.0, rock_at(6)).is_near(3.3, 1e-9)
expect island_share(0.0) == 0.0 and island_share(rock_at(rock_count)) == 0.0
