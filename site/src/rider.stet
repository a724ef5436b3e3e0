// How a member steers: by their own opinion, and by the riders nearby.
import ./agenda { Stance }
import ./house { Seat, party_of, rival_of }
import ./temper { Temper }
import ./trail
import ./vector { Vector }

// How near, in meters, someone has to be to have each effect.
pub const sight = 8.0
pub const whip_reach = 6.0
pub const rival_reach = 5.0
pub const whip_elbow_room = 2.6
const elbow_room = 2.3
const friendly_distance = 3.8

// The most that a member gains or loses on the House, in meters a second. It's under the House's
// pace, so nobody ever stops or turns back.
const fastest_drift = 5.0

// How quickly a horse does what its rider wants, as a share of the difference each second.
const responsiveness = 5.0

// `drift` is the member's velocity, less that of the House.
pub data Rider {
  seat: Seat,
  stance: Stance,
  place: Vector,
  drift: Vector = Vector {},
  temper: Temper = :willing(0.0),
}

// What a member knows besides where the others are. `whip` is where the player is. `urgency` is 1
// when a bill has just been read and everyone is hurrying to their side, and then fades to 0.
pub data Surroundings { whip: Vector, house_y: F64, urgency: F64 }

// Everyone steers by where the others were, so the order of the seats favors nobody.
pub fn advance_all(riders: [Rider], around: Surroundings, seconds: F64) -> List<Rider> {
  claim result.size == riders.size
  claim every index, rider in result {
    rider.seat == riders[index].seat and rider.stance.opinion == riders[index].stance.opinion
  }

  riders.map(rider => rider.advanced(riders, around, seconds))
}

fn Rider.advanced(self, riders: [Rider], around: Surroundings, seconds: F64) -> Rider {
  var wish = @own_wish(around) + @push_from_whip(around.whip)
  var crowding = 4.0 * closeness(flank_gap(@place - around.whip), whip_elbow_room)
  for other in riders {
    if other.seat == @seat or (other.place - @place).length() > sight { continue }
    wish += @reaction_to(other)

    // Members forgive each other's jostling while they're all hurrying to their sides.
    crowding += 0.4 * (1.0 - around.urgency)
      * closeness(flank_gap(@place - other.place), elbow_room)
  }

  drift = @drift + (limited(wish) - @drift) * min(1.0, responsiveness * seconds)
  y = @place.y + (trail.house_pace + drift.y) * seconds
  x = trail.move_across(@place.x, @place.x + drift.x * seconds, y)
  Rider { ..self, place: Vector { x, y }, drift, temper: @temper.after(seconds, crowding) }
}

// The firmer the opinion, the further out a member likes to ride, and the faster they go back
// there.
fn Rider.own_wish(self, around: Surroundings) -> Vector {
  opinion = @stance.opinion
  lane = opinion.side.direction * (2.4 + 2.2 * F64(opinion.conviction))
  resolve = if @temper is :dug_in(_) { 2.0 } else { 0.04 + 0.13 * F64(opinion.conviction) }
  hurry = 4.5 * around.urgency
  Vector {
    x: ((lane - @place.x) / 3.0).clamp(-1.0, 1.0) * (resolve + hurry),
    y: ((around.house_y + @stance.station - @place.y) / 3.0).clamp(-1.0, 1.0) * (1.2 + hurry),
  }
}

// Members mostly give way sideways, since none of them wants to be last to the rock.
fn Rider.push_from_whip(self, whip: Vector) -> Vector {
  if @temper is :dug_in(_) { return Vector {} }
  away = @place - whip
  push = direction_of(away) * (5.0 * closeness(away.length(), whip_reach))
  Vector { x: push.x, y: push.y * 0.25 }
}

fn Rider.reaction_to(self, other: Rider) -> Vector {
  away = @place - other.place
  dodge = direction_of(away) * (7.0 * closeness(flank_gap(away), elbow_room))
  if @is_rival_of(other) {
    return dodge + direction_of(away) * (1.5 * closeness(away.length(), rival_reach))
  }

  if not @is_friend_of(other) or @temper is :dug_in(_) { return dodge }
  longing = 0.22 * (away.length() - friendly_distance).clamp(0.0, 2.0)
  dodge - direction_of(away) * longing + Vector { x: 0.15 * other.drift.x }
}

pub fn Rider.is_friend_of(self, other: Rider) -> Bool { party_of(other.seat) == party_of(@seat) }

pub fn Rider.is_rival_of(self, other: Rider) -> Bool {
  party_of(other.seat) == rival_of(party_of(@seat))
}

// This is 1 at no distance, and falls to 0 at `reach`.
fn closeness(distance: F64, reach: F64) -> F64 { max(0.0, 1.0 - distance / reach) }

// A horse is longer than it's wide, so a gap from nose to tail counts for less.
fn flank_gap(offset: Vector) -> F64 { Vector { x: offset.x, y: offset.y * 0.62 }.length() }

fn direction_of(offset: Vector) -> Vector { offset / max(offset.length(), 0.01) }

fn limited(wish: Vector) -> Vector {
  Vector {
    x: wish.x.clamp(-fastest_drift, fastest_drift),
    y: wish.y.clamp(-fastest_drift, fastest_drift),
  }
}
