// Rides the page by the pointer. To know where to point, a test rides a twin of the page's ride, a
// frame at a time.
import test_tabs { BrowserTab, css, wait }
import ./camera { Camera }
import ./controls { reins_toward }
import ./player { place_to_ride }
import ./ride { Ride }
import ./vector { Vector }

// A House that's for the bill is left alone.
fn place_to_pass(ride: Ride) -> Vector {
  is_for_it = ride.riders.count(rider => rider.stance.opinion.side == :aye) > 12
  if is_for_it { Vector { y: ride.house_y - 15.0 } } else { place_to_ride(ride, :carry) }
}

// Tries to pass each bill, whatever the orders, until this many are decided. The window has to be
// 390 by 640.
pub fn pass_bills(tab: BrowserTab, edit twin: Ride, decided: Int) {
  var pointer = Vector { x: 195.0, y: 400.0 }, frames_owed = 0
  tab.point_at(css("canvas"), pointer.x, pointer.y)
  tab.pointer_down()
  while twin.decided < decided {
    camera = Camera { width: 390.0, height: 640.0, house_y: twin.house_y }
    spot = camera.spot(place_to_pass(twin))
    wanted = Vector { x: spot.x.round().clamp(1.0, 389.0), y: spot.y.round().clamp(1.0, 570.0) }

    // Moving the pointer is slow, so the page only catches up when it has to move some way.
    if (wanted - pointer).length() > 10.0 {
      wait(250ms * replace(edit frames_owed, 0))
      pointer = wanted
      tab.point_at(css("canvas"), pointer.x, pointer.y)
    }

    reins = reins_toward(twin.horse, camera.place_at(pointer.x, pointer.y))
    for _ in 0..13 { twin.advance(0.25 / 13.0, reins) }
    frames_owed += 1
  }

  wait(250ms * frames_owed)
  tab.pointer_up()
}
