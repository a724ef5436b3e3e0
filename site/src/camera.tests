import random { Rng }
import ./controls { reins_for_keys, reins_toward }
import ./helpers { foot_height }
import ./horse { Reins }

// From a small phone, held either way, to a large monitor.
type Pixels = Int where 320 <= it <= 2560

// The player holds two keys, or else presses on the trail.
data Hold { keys: List<Text>, pressed: (F64, F64)? }

fn any_hold(edit rng: Rng) -> Hold {
  turns: List<Text> = ["", "ArrowLeft", "ArrowRight"]
  paces: List<Text> = ["", "ArrowUp", "ArrowDown"]
  keys: List<Text> = [turns[rng.below(3)], paces[rng.below(3)]]
  Hold { keys, pressed: if rng.chance(0.3) { (rng.float(), rng.float()) } else { none } }
}

fn Hold.reins(self, ride: Ride, camera: Camera) -> Reins {
  (across, down) = @pressed else return reins_for_keys(Set.of(@keys))
  reins_toward(ride.horse, camera.place_at(across * camera.width, down * camera.height))
}

// The whole horse is in the window, and its rider's coat is above the things at the foot.
fn is_in_sight(camera: Camera, place: Vector) -> Bool {
  (hooves, coat) = (camera.spot(place), camera.spot(place, up: 1.4))
  half_horse = 0.6 * hooves.scale
  half_horse <= hooves.x <= camera.width - half_horse
    and hooves.y <= camera.height
    and 0.0 <= coat.y <= camera.height - F64(foot_height)
}

test "however the Whip rides, everyone stays in sight" (width: Pixels, height: Pixels, day: Int) {
  var ride = Ride(day), rng = random.new(day)
  var camera = Camera { width: F64(width), height: F64(height), house_y: 0.0 }
  for _ in 0..6 {
    hold = any_hold(edit rng)
    for _ in 0..rng.between(20, 160) {
      ride.advance(0.05, hold.reins(ride, camera))
      camera.house_y = ride.house_y
      expect is_in_sight(camera, ride.horse.place)
      expect ride.riders.all(rider => is_in_sight(camera, rider.place))
    }
  }
}
