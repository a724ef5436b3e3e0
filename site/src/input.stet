// What the player is holding down.
import ./camera { camera_on }
import ./controls { aid_for, reins_for_keys, reins_toward }
import ./horse { Reins }
import ./ride { Ride }
import ./vector { Vector }

// The horse is led to this many pixels above a finger, which would otherwise hide it.
const finger_clearance = 50.0

data Press { pointer_id: Int, x: F64, y: F64 }

var held_keys = Set<Text>()

// The pointers that are down, oldest first. The newest leads the horse.
var presses = List<Press>()

pub fn key_down(event: KeyEvent) {
  if aid_for(event.code) is none or event.ctrl or event.meta or event.alt { return }
  event.prevent_default()

  // A repeat may be of a key that was down before the ride started or went on.
  if not event.repeat { @held_keys.add(event.code) }
}

pub fn key_up(event: KeyEvent) { @held_keys.swap_remove(event.code) }

pub fn pointer_down(event: PointerEvent) {
  if event.button != 0 { return }

  // A mouse's last release may never have been reported.
  pointer_up(event)
  @presses.push(press_of(event))
}

pub fn pointer_move(event: PointerEvent) {
  if @presses.find_where(press => press.pointer_id == event.id) is some(index) {
    @presses[index] = press_of(event)
  }
}

pub fn pointer_up(event: PointerEvent) { @presses.retain(press => press.pointer_id != event.id) }

fn press_of(event: PointerEvent) -> Press {
  Press {
    pointer_id: event.id,
    x: event.x,
    y: if event.touch { event.y - finger_clearance } else { event.y },
  }
}

pub fn let_go() {
  @held_keys = Set<Text>()
  @presses = []
}

// The place on the ground that the pointer is leading the horse to.
pub fn lure(ride: Ride) -> Vector? {
  held = try @presses.last()
  camera_on(ride).place_at(held.x, held.y)
}

pub fn reins(ride: Ride) -> Reins {
  target = lure(ride) else return reins_for_keys(@held_keys)
  reins_toward(ride.horse, target)
}
