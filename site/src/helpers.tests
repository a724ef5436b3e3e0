// What the tests share.
import json
import test_tabs { BrowserTab, css, open_blank_tab }
import ./agenda { Motion, motions_for }
import ./horse { Reins }
import ./record { Record, record_of }
import ./ride { Ride }
import ./small_print { Piece }

// What the page is opened on. Few frames and a small window keep a long ride cheap.
pub data Device {
  width: Int = 960,
  height: Int = 640,
  frames_a_second: Int = 4,
  has_touch: Bool = false,
  reduces_motion: Bool = false,
}

pub const laptop = Device {}
pub const tablet = Device { has_touch: true }
pub const phone = Device { width: 390, height: 760, has_touch: true }

// This is for a long ride with the keys or the mouse, since it has less to paint than the laptop.
pub const narrow = Device { width: 390 }

// camera.tests keeps the riders above this many pixels at the foot of the window, and hud.tests
// keeps the gaits and the buttons within them.
pub const foot_height = 60

// Opens the page at its title card. `kept` is the text of a Gazette that the device has saved.
pub fn open_game(device: Device = laptop, address: Str = "/", kept: Str? = none) -> BrowserTab {
  tab = open_blank_tab()
  if device.has_touch { tab.add_touch_screen() }
  if device.reduces_motion { tab.set_reduced_motion(true) }
  tab.resize(device.width, device.height)
  tab.visit(address)
  if kept is not none {
    tab.store(:local, "gazette", kept)
    tab.reload()
  }

  tab.set_frame_rate(device.frames_a_second)
  tab
}

pub fn mount_up(device: Device = laptop, day: Int = 1) -> BrowserTab {
  tab = open_game(device, "/?day={day}")
  if device.has_touch { tab.tap("Mount up") } else { tab.click("Mount up") }
  tab
}

// The Whip swerves in among the Ayes and stays there, which turns some votes.
pub fn record_of_day(day: Int) -> Record {
  var ride = Ride(day)
  while not ride.is_over() {
    ride.advance(0.05, Reins { heading: if ride.house_y < 10.0 { -0.55 } else { 0.0 } })
  }

  record_of(ride) else panic("the ride is over")
}

pub fn saved_day(day: Int) -> Text { json.encode(record_of_day(day)) }

// A bill that the whole House is for, or else against.
pub data Foregone { small_print: Piece?, passes: Bool = true }

// A ride that opens with these bills. The day's own come after them, without their small print.
pub fn ride_opening_with(opening: [Foregone], day: Int = 1) -> Ride {
  var motions = motions_for(day).map(motion => Motion { ..motion, small_print: none })
  for index, bill in opening {
    motions[index].small_print = bill.small_print
    for edit stance in motions[index].stances {
      stance.opinion.side = if bill.passes { :aye } else { :no }
    }
  }

  Ride.with_motions(day, motions)
}

// The Whip hangs back, out of everyone's way, until this many bills have been decided.
pub fn hang_back(edit ride: Ride, decided: Int) {
  while ride.decided < decided { ride.advance(0.05, Reins { gait: :trot }) }
}

pub fn gait_shown(tab: BrowserTab) -> Text {
  tab.texts(css(".gaits [aria-current=true]")).join(" ")
}

// A part of the canvas to search, in pixels. `step` is how far apart to look, across and down.
pub data Patch { left: Int, right: Int, top: Int, bottom: Int, step: (Int, Int) }

// On the laptop, this is level with where the Whip starts. The coat is only a few pixels high and
// bobs with each stride, so it takes in several rows.
const starting_row = Patch { left: 300, right: 700, top: 408, bottom: 430, step: (10, 6) }

// Finds the Whip's yellow coat on the canvas, and gives the x at which it starts.
pub fn whip_column(tab: BrowserTab, patch: Patch = starting_row) -> Int? {
  for x in patch.left..patch.right by patch.step.0 {
    for y in patch.top..patch.bottom by patch.step.1 {
      color = tab.color_at(css("canvas"), F64(x), F64(y))
      if color.r > 200 and color.g > 140 and color.b < 30 { return x }
    }
  }

  none
}

// The middle of the trail is at 480 on the laptop, and a coat starts a little left of its rider.
pub fn is_whip_in_middle(tab: BrowserTab) -> Bool { whip_column(tab) is some(460..=490) }
