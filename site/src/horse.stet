// The player's horse.
import ./trail { Course, Step, half_width, rock_count }
import ./vector { Vector }

// Speeds are in meters a second. `radius` is that of the tightest circle that the horse can ride on
// firm ground.
pub table Gait | label: Str | speed: F64 | radius: F64 {
  trot         | "Trot"     | 5.0        | 2.0
  canter       | "Canter"   | 7.5        | 4.5
  gallop       | "Gallop"   | 10.0       | 8.0
  charge       | "Charge"   | 14.5       | 16.0
}

fn Gait.turning_radius(self, is_in_mud: Bool) -> F64 {
  if is_in_mud { 1.5 * @radius } else { @radius }
}

// Every faster gait turns wider, in Mud or out of it.
claim every slow: Gait {
  every fast: Gait {
    every is_in_mud: Bool {
      if fast.speed > slow.speed {
        fast.turning_radius(is_in_mud) > slow.turning_radius(is_in_mud)
      }
    }
  }
}

expect Gait.gallop.speed == trail.house_pace

// In radians from straight ahead. The horse won't turn its back on the herd.
const widest_heading = 0.9

// How far the horse will go ahead of the House, or drop behind it, before it changes gait unasked.
pub const tether = 15.0

// A horse that has reached its tether stays at the limit until it's this many meters nearer. That's
// more than the briefest charge gains, so one change of gait never brings on another.
const slack = 1.5

// No gait keeps pace with the House on a slant, so a horse that's steered at the limit has to
// alternate between two. These extra meters of room make it do that slowly.
const steering_leeway = 2.5

const seconds_per_gait = 0.22

// Any horse's legs go round once in this distance, and the hoofbeats keep time with the Whip's.
pub const meters_per_stride = 4.6

// What the rider asks for. A heading is in radians, and is positive to the right.
pub data Reins { heading: F64 = 0.0, gait: Gait = :gallop } where not heading.is_nan()

pub data Horse {
  place: Vector,
  heading: F64 = 0.0,
  gait: Gait = :gallop,
  seconds_in_gait: F64 = 0.0,
  is_at_limit: Bool = false,
  is_in_mud: Bool = false,
} where -1.0 <= heading <= 1.0

pub fn Horse.turning_radius(self) -> F64 { @gait.turning_radius(@is_in_mud) }

pub fn Horse.advance(edit self, seconds: Step, reins: Reins, house_y: F64, course: Course) {
  claim is_fair_step(old self, self, seconds, course)

  // Among the House, it turns that tightly whenever it's asked to.
  claim if old @place.y - house_y >= -tether and reins.heading.abs() <= widest_heading {
    (@heading - reins.heading).abs()
      <= max(0.0, (old @heading - reins.heading).abs() - widest_turn(@gait, @is_in_mud, seconds))
        + 1e-9
  }

  // Past its tether, it never changes to a gait that would take it further from the House.
  spec lead = old @place.y - house_y
  claim if lead > 15.001 and @gait == :charge { old @gait == :charge }
  claim if lead < -15.001 and Int(@gait) < Int(old @gait) { @gait == :gallop }

  // Once it's galloping straight at the limit, it stays so until it's steered or ridden back.
  claim if is_settled(old self) and lead.abs() > 13.501 and reins.heading == 0.0 {
    is_settled(self) or leads_back(reins.gait, lead)
  }

  // Among the House, or on its way back there, it takes up what's asked as soon as it can change
  // gait.
  claim if old @seconds_in_gait >= 0.22 and (lead.abs() < 10.999 or leads_back(reins.gait, lead)) {
    (Int(@gait) - Int(reins.gait)).abs() == max(0, (Int(old @gait) - Int(reins.gait)).abs() - 1)
  }

  obeyed = @keep_to_tether(reins, @place.y - house_y)
  @shift_toward(obeyed.gait, seconds)

  distance = @gait.speed * seconds
  sharpest = distance / @turning_radius()
  @heading = turned(@heading, obeyed.heading.clamp(-widest_heading, widest_heading), sharpest)

  @place.y += distance * @heading.cos()
  @place.x = course.move_across(@place.x, @place.x + distance * @heading.sin(), @place.y)
}

// Whatever the rider asks for, the horse turns no tighter than the gait that it's in allows, and
// can't drop from a charge to a trot for one sharp turn. Nor can it jump a fence or an island.
pub spec fn is_fair_step(before: Horse, after: Horse, seconds: F64, course: Course) -> Bool {
  (after.heading - before.heading).abs()
      <= widest_turn(after.gait, before.is_in_mud, seconds) + 1e-9
    and (Int(after.gait) - Int(before.gait)).abs() <= 1
    and after.place.x.abs() < half_width
    and every index in 0..rock_count {
      course.keeps_to_branch(before.place.x, after.place.x, after.place.y, index)
    }
}

spec fn is_settled(horse: Horse) -> Bool {
  horse.is_at_limit and horse.gait == :gallop and horse.heading == 0.0
}

spec fn leads_back(gait: Gait, lead: F64) -> Bool {
  (lead > 1.0 and gait.speed < trail.house_pace) or (lead < -1.0 and gait.speed > trail.house_pace)
}

fn turned(heading: F64, wanted: F64, sharpest: F64) -> F64 {
  require -1.0 <= heading <= 1.0, -1.0 <= wanted <= 1.0, 0.0 <= sharpest <= 1.0
  claim (result - heading).abs() <= sharpest + 1e-9
  claim (result - wanted).abs() <= max(0.0, (heading - wanted).abs() - sharpest) + 1e-9

  heading + (wanted - heading).clamp(-sharpest, sharpest)
}

// The angle that a step takes up, on the gait's tightest circle. Mud makes that half as wide again.
spec fn widest_turn(gait: Gait, is_in_mud: Bool, seconds: F64) -> F64 {
  gait.speed * seconds / (if is_in_mud { 1.5 * gait.radius } else { gait.radius })
}

// Returns the reins that the horse obeys. At the limit it won't ride any further from the House,
// and gallops to keep pace. `lead` is how many meters it's ahead of the House's middle.
fn Horse.keep_to_tether(edit self, reins: Reins, lead: F64) -> Reins {
  spare = tether - lead.abs()
  leeway = if reins.heading.abs() > 0.1 { steering_leeway } else { 0.0 }
  is_riding_back = if lead > 0.0 { reins.gait is :trot | :canter } else { reins.gait == :charge }
  @is_at_limit = not is_riding_back and spare < (if @is_at_limit { leeway + slack } else { 0.0 })

  // A gallop that isn't straight falls behind, so the horse charges until it has leeway again. It
  // also straightens up while it's past its tether, or it might never gain on the others.
  is_falling_behind = lead < -tether and @heading != 0.0
  is_catching_up = lead < 0.0 and @gait == :charge and spare < leeway
  Reins {
    heading: if lead < -tether { reins.heading.clamp(-0.6, 0.6) } else { reins.heading },
    gait: if not @is_at_limit {
      reins.gait
    } else if is_falling_behind or is_catching_up {
      :charge
    } else {
      :gallop
    },
  }
}

// The horse goes through its gaits one at a time.
fn Horse.shift_toward(edit self, wanted: Gait, seconds: F64) {
  @seconds_in_gait += seconds
  if wanted == @gait or @seconds_in_gait < seconds_per_gait { return }
  @gait = Gait.all[if Int(wanted) > Int(@gait) { Int(@gait) + 1 } else { Int(@gait) - 1 }]
  @seconds_in_gait = 0.0
}
