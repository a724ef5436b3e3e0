// To know where to point or to look, a test rides a twin of the page's ride, a frame at a time.
import test_tabs { BrowserTab, css, wait }
import ./camera { Camera }
import ./controls { reins_for_keys, reins_toward }
import ./helpers { narrow }
import ./horse { Reins }
import ./player { place_to_ride }
import ./ride { Ride }
import ./vector { Vector }

// The page rides each frame in equal steps of at most 0.02 seconds, so at four frames a second it
// takes 13 of them. A twin stays exact only if it takes the same steps.
const frame_seconds = 0.25
const steps_in_frame = 13

fn wait_frames(frames: Int) { wait(250ms * frames) }

// Moves just the twin on, by one of the page's frames.
pub fn follow_frame(edit twin: Ride, reins: Reins = Reins {}) {
  for _ in 0..steps_in_frame { twin.advance(frame_seconds / F64(steps_in_frame), reins) }
}

// Brings the page and its twin to the first frame in which the House has got this far.
pub fn ride_to(edit twin: Ride, house_y: F64) {
  var frames = 0
  while twin.house_y < house_y {
    follow_frame(edit twin)
    frames += 1
  }

  wait_frames(frames)
}

// Moves the page and its twin on together. `reins` are what the page is being asked for.
pub fn ride_frames(edit twin: Ride, frames: Int, reins: Reins = Reins {}) {
  for _ in 0..frames { follow_frame(edit twin, reins: reins) }
  wait_frames(frames)
}

// `key` is a test tab's name for the key, and `code` is the browser's.
pub fn hold_key(tab: BrowserTab, edit twin: Ride, key: Str, code: Text, frames: Int) {
  tab.key_down(key)
  ride_frames(edit twin, frames, reins: reins_for_keys(Set.of([code])))
  tab.key_up(key)
}

// A House that's for the bill is left alone.
fn place_to_pass(ride: Ride) -> Vector {
  is_for_it = ride.riders.count(rider => rider.stance.opinion.side == :aye) > 12
  if is_for_it { Vector { y: ride.house_y - 15.0 } } else { place_to_ride(ride, :carry) }
}

// Tries to pass each bill by the pointer, whatever the orders, until this many are decided. The
// page has to be on the `narrow` device.
pub fn pass_bills(tab: BrowserTab, edit twin: Ride, decided: Int) {
  var pointer = Vector { x: 195.0, y: 400.0 }, frames_owed = 0
  tab.point_at(css("canvas"), pointer.x, pointer.y)
  tab.pointer_down()
  while twin.decided < decided {
    camera = Camera { width: F64(narrow.width), height: F64(narrow.height), house_y: twin.house_y }
    spot = camera.spot(place_to_pass(twin))
    wanted = Vector { x: spot.x.round().clamp(1.0, 389.0), y: spot.y.round().clamp(1.0, 570.0) }

    // Moving the pointer is slow, so the page only catches up when it has to move some way.
    if (wanted - pointer).length() > 10.0 {
      wait_frames(replace(edit frames_owed, 0))
      pointer = wanted
      tab.point_at(css("canvas"), pointer.x, pointer.y)
    }

    follow_frame(edit twin, reins: reins_toward(twin.horse, camera.place_at(pointer.x, pointer.y)))
    frames_owed += 1
  }

  wait_frames(frames_owed)
  tab.pointer_up()
}
