// Turns the keys and the pointer into reins.
import ./horse { Gait, Horse, Reins }
import ./vector { Vector }

// How far off straight a key turns the horse. A sharper turn would lose it too much ground.
const key_heading = 0.55

// The sharpest heading that any control gives, which is the pointer's.
pub const sharpest_heading = 0.7

pub type Aid = left | right | faster | slower | canter

// Keys go by their position, so WASD is in the same place on any keyboard.
pub table aid_for(code: Str) -> Aid? {
  "ArrowLeft" or "KeyA"  => :left
  "ArrowRight" or "KeyD" => :right
  "ArrowUp" or "KeyW"    => :faster
  "ArrowDown" or "KeyS"  => :slower
  "KeyC"                 => :canter
  else                   => none
}

// With no key held, the horse straightens up and keeps pace with the House.
pub fn reins_for_keys(held: Set<Text>) -> Reins {
  gait: Gait = match balance(held, :slower, :faster) {
    1 => :charge
    -1 => :trot
    else => if is_held(held, :canter) { :canter } else { :gallop }
  }

  Reins { heading: key_heading * F64(balance(held, :left, :right)), gait }
}

fn balance(held: Set<Text>, less: Aid, more: Aid) -> Int {
  (is_less, is_more) = (is_held(held, less), is_held(held, more))
  if is_less == is_more { 0 } else if is_more { 1 } else { -1 }
}

fn is_held(held: Set<Text>, aid: Aid) -> Bool { held.any(code => aid_for(code) == some(aid)) }

// Leads the horse to a place that's moving along with the House.
pub fn reins_toward(horse: Horse, target: Vector) -> Reins {
  gap = target - horse.place
  Reins {
    heading: gap.x.atan2(horse.turning_radius() / 2.0 + 1.0)
      .clamp(-sharpest_heading, sharpest_heading),
    gait: gait_to_gain(gap.y),
  }
}

fn gait_to_gain(meters: F64) -> Gait {
  if meters > 1.2 { return :charge }
  if meters > -1.0 { return :gallop }
  if meters > -3.5 { :canter } else { :trot }
}
