// How a member steers: by their own opinion, and by the riders nearby.
import ./agenda { Stance }
import ./house { Seat, party_of, rival_of }
import ./small_print { Piece }
import ./temper { Temper, is_no_crosser, is_provoked, sits_out }
import ./trail { Course, Step, is_on_trail, line_under, rock_count }
import ./vector { Vector }

// How near, in meters, someone has to be to have each effect.
pub const sight = 8.0
pub const rival_reach = 5.0
pub const whip_elbow_room = 2.6
const elbow_room = 2.3
const friendly_distance = 3.8

pub fn whip_reach(in_force: [Piece]) -> F64 {
  if in_force.has(:long_whip) { 8.0 } else { 6.0 }
}

// The most that a member gains or loses on the House, in meters a second. It's under the House's
// pace, so nobody ever stops or turns back.
const fastest_drift = 5.0

// How quickly a horse does what its rider wants, as a share of the difference each second.
const responsiveness = 5.0

// `drift` is the member's velocity, less that of the House.
pub data Rider {
  seat: Seat,
  stance: Stance,
  place: Vector,
  drift: Vector = Vector {},
  temper: Temper = :willing(0.0),
} where is_on_trail(place) and is_within(drift, fastest_drift)

// What a member knows besides where the others are. `whip` is where the player is. `urgency` is 1
// when a bill has just been read and everyone is hurrying to their side, and then fades to 0.
pub data Surroundings {
  whip: Vector,
  house_y: F64,
  urgency: F64,
  in_force: [Piece],
  course: Course,
} where is_within(whip, 1e20) and 0.0 <= house_y <= 1e20 and 0.0 <= urgency <= 1.0

// Everyone steers by where the others were, so the order of the seats favors nobody.
pub fn advance_all(riders: [Rider], around: Surroundings, seconds: Step) -> List<Rider> {
  claim result.size == riders.size
  claim every index, rider in result {
    rider.seat == riders[index].seat and rider.stance.opinion == riders[index].stance.opinion
  }

  claim every index, rider in result {
    is_stride(riders[index].place, rider.place, seconds, around.course)
  }

  claim every index, rider in result {
    minds_crowding(riders[index], rider.temper, around.whip, seconds, around.in_force)
  }

  claim every index, rider in result {
    if has_room(riders[index], riders, around.whip) {
      is_no_crosser(riders[index].temper, rider.temper)
    }
  }

  riders.map(rider => rider.advanced(riders, around, seconds))
}

// In one step a member never goes back, and keeps to their branch of a fork. Until long after the
// last rock, they also gain ground at nearly half the House's pace or more, but never a whole
// meter.
pub spec fn is_stride(from: Vector, to: Vector, seconds: F64, course: Course) -> Bool {
  from.y <= to.y
    and (if from.y < 1e4 { from.y + 4.9 * seconds - 1e-9 <= to.y <= from.y + 0.8 })
    and every index in 0..rock_count { course.keeps_to_branch(from.x, to.x, to.y, index) }
}

// About half a second of the Whip at their elbow makes anyone dig in, in the scramble or out of it,
// and nothing cuts that short.
pub spec fn minds_crowding(
  before: Rider,
  after: Temper,
  whip: Vector,
  seconds: F64,
  in_force: [Piece],
) -> Bool {
  sits_out(before.temper, after, seconds, in_force)
    and (if is_within(before.place - whip, 0.8) {
      is_provoked(before.temper, after, 2.0 * seconds)
    })
}

// The Whip and each other member are more than five meters away, across the trail or along it.
pub spec fn has_room(rider: Rider, riders: [Rider], whip: Vector) -> Bool {
  is_well_clear(rider.place - whip) and every other in riders {
    other.seat == rider.seat or is_well_clear(rider.place - other.place)
  }
}

spec fn is_well_clear(offset: Vector) -> Bool { offset.x.abs() > 5.0 or offset.y.abs() > 5.0 }

fn Rider.advanced(self, riders: [Rider], around: Surroundings, seconds: Step) -> Rider {
  claim never panics
  claim result.seat == @seat and result.stance.opinion == @stance.opinion
  claim is_stride(@place, result.place, seconds, around.course)
  claim minds_crowding(self, result.temper, around.whip, seconds, around.in_force)
  claim if has_room(self, riders, around.whip) { is_no_crosser(@temper, result.temper) }

  var wish = @own_wish(around) + @push_from_whip(around.whip, around.in_force)
  var crowding = 4.0 * closeness(flank_gap(@place - around.whip), whip_elbow_room)
  for other in riders {
    // This only has to rule out NaN. A float that large no longer grows by small amounts.
    invariant is_within(wish, 1e20) and 0.0 <= crowding <= 1e20
    invariant if is_within(@place - around.whip, 0.8) { crowding >= 2.4 }
    invariant if has_room(self, riders, around.whip) { crowding == 0.0 }

    if other.seat == @seat or (other.place - @place).length() > sight { continue }
    wish += @reaction_to(other)

    // Members forgive each other's jostling while they're all hurrying to their sides.
    crowding += 0.4 * (1.0 - around.urgency)
      * closeness(flank_gap(@place - other.place), elbow_room)
  }

  drift = Vector { x: eased(@drift.x, wish.x, seconds), y: eased(@drift.y, wish.y, seconds) }
  place = after_stride(@place, drift, seconds, around.course)
  Rider { ..self, place, drift, temper: @temper.after(seconds, crowding, around.in_force) }
}

fn after_stride(place: Vector, drift: Vector, seconds: Step, course: Course) -> Vector {
  require is_on_trail(place) and is_within(drift, fastest_drift)
  claim is_on_trail(result) and is_stride(place, result, seconds, course)

  y = place.y + (trail.house_pace + drift.y) * seconds
  prove place.y <= y and if place.y < 1e4 { place.y + 4.9 * seconds - 1e-9 <= y <= place.y + 0.8 }
  Vector { x: course.move_across(place.x, place.x + drift.x * seconds, y), y }
}

// The firmer the opinion, the further out a member likes to ride, and the faster they go back
// there.
fn Rider.own_wish(self, around: Surroundings) -> Vector {
  claim is_within(result, 10.0)

  opinion = @stance.opinion
  lane =
    line_under(around.in_force) + opinion.side.direction * (2.4 + 2.2 * F64(opinion.conviction))
  resolve = if @temper is :dug_in(_) { 2.0 } else { 0.04 + 0.13 * F64(opinion.conviction) }
  hurry = 4.5 * around.urgency
  Vector {
    x: ((lane - @place.x) / 3.0).clamp(-1.0, 1.0) * (resolve + hurry),
    y: ((around.house_y + @stance.station - @place.y) / 3.0).clamp(-1.0, 1.0) * (1.2 + hurry),
  }
}

// Members mostly give way sideways, since none of them wants to be last to the rock.
fn Rider.push_from_whip(self, whip: Vector, in_force: [Piece]) -> Vector {
  require is_within(whip, 1e20)
  claim is_within(result, 10.0)

  if @temper is :dug_in(_) { return Vector {} }
  away = @place - whip
  push = direction_of(away) * (5.0 * closeness(away.length(), whip_reach(in_force)))
  Vector { x: push.x, y: push.y * 0.25 }
}

fn Rider.reaction_to(self, other: Rider) -> Vector {
  claim is_within(result, 20.0)

  away = @place - other.place
  prove is_within(away, 1e21)
  dodge = direction_of(away) * (7.0 * closeness(flank_gap(away), elbow_room))
  prove is_within(dodge, 8.0)
  if @is_rival_of(other) {
    return dodge + direction_of(away) * (1.5 * closeness(away.length(), rival_reach))
  }

  if not @is_friend_of(other) or @temper is :dug_in(_) { return dodge }
  longing = 0.22 * (away.length() - friendly_distance).clamp(0.0, 2.0)
  dodge - direction_of(away) * longing + Vector { x: 0.15 * other.drift.x }
}

pub fn Rider.is_friend_of(self, other: Rider) -> Bool {
  claim result == (@seat / 4 == other.seat / 4)

  party_of(other.seat) == party_of(@seat)
}

pub fn Rider.is_rival_of(self, other: Rider) -> Bool {
  // Each block of eight seats holds a pair of rival parties.
  claim result == (@seat / 8 == other.seat / 8 and @seat / 4 != other.seat / 4)

  party_of(other.seat) == rival_of(party_of(@seat))
}

// No feeling is one-sided, and nobody is both a friend and a rival.
pub proof fn feelings_are_mutual(one: Rider, other: Rider) {
  claim one.is_friend_of(other) == other.is_friend_of(one)
  claim one.is_rival_of(other) == other.is_rival_of(one)
  claim not (one.is_friend_of(other) and one.is_rival_of(other))
}

// This is 1 at no distance, and falls to 0 at `reach`.
fn closeness(distance: F64, reach: F64) -> F64 { max(0.0, 1.0 - distance / reach) }

// A horse is longer than it's wide, so a gap from nose to tail counts for less.
fn flank_gap(offset: Vector) -> F64 { Vector { x: offset.x, y: offset.y * 0.62 }.length() }

fn direction_of(offset: Vector) -> Vector {
  claim if is_within(offset, 1e21) { is_within(result, 1.1) }

  offset / max(offset.length(), 0.01)
}

fn is_within(vector: Vector, limit: F64) -> Bool {
  -limit <= vector.x <= limit and -limit <= vector.y <= limit
}

// A horse gives only part of what's asked of it in each step.
fn eased(drift: F64, wish: F64, seconds: Step) -> F64 {
  require -fastest_drift <= drift <= fastest_drift and not wish.is_nan()
  claim -fastest_drift <= result <= fastest_drift

  drift + (wish.clamp(-fastest_drift, fastest_drift) - drift) * min(1.0, responsiveness * seconds)
}
