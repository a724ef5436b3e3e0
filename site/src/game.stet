// The state of the game, and the clock that moves it.
import ./horse { Reins }
import ./ride { Ride }

// In seconds. A slow frame is ridden in several steps, and a stall is mostly skipped.
const longest_step = 0.02
const longest_frame = 0.25

pub var ride = Ride(1)

task keep_time {
  var last_frame = await Window.next_frame()
  loop {
    now = await Window.next_frame()
    seconds = min((now - last_frame) / 1000.0, longest_frame)
    last_frame = now
    steps = (seconds / longest_step).ceil()
    for _ in 0..steps.to_int_clamped() { @ride.advance(seconds / steps, Reins {}) }
  }
}
