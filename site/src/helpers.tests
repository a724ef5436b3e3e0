// What the tests share.
import test_tabs { BrowserTab, TestColor, css, open_blank_tab }
import ./agenda { Motion, motions_for }
import ./horse { Reins }
import ./record { Record, record_of }
import ./ride { Ride }
import ./small_print { Piece }

// Few frames and a small window keep a long ride cheap.
pub fn open_game(address: Str = "/", width: Int = 960, height: Int = 640) -> BrowserTab {
  tab = open_blank_tab()
  tab.resize(width, height)
  tab.visit(address)
  tab.set_frame_rate(4)
  tab
}

pub fn mount_up(address: Str = "/") -> BrowserTab {
  tab = open_game(address)
  tab.click("Mount up")
  tab
}

pub fn mount_up_by_touch(width: Int = 960, height: Int = 640) -> BrowserTab {
  tab = open_blank_tab()
  tab.add_touch_screen()
  tab.resize(width, height)
  tab.visit("/")
  tab.set_frame_rate(4)
  tab.tap("Mount up")
  tab
}

// The Whip swerves in among the Ayes and stays there, which turns some votes.
pub fn record_of_day(day: Int) -> Record {
  var ride = Ride(day)
  while not ride.is_over() {
    ride.advance(0.05, Reins { heading: if ride.house_y < 10.0 { -0.55 } else { 0.0 } })
  }

  record_of(ride) else panic("the ride is over")
}

// A bill that the whole House is for, or else against.
pub data Foregone { small_print: Piece?, passes: Bool = true }

// A ride that opens with these bills. The day's own come after them, without their small print.
pub fn ride_opening_with(opening: [Foregone], day: Int = 1) -> Ride {
  var motions = motions_for(day).map(motion => Motion { ..motion, small_print: none })
  for index, bill in opening {
    motions[index].small_print = bill.small_print
    for edit stance in motions[index].stances {
      stance.opinion.side = if bill.passes { :aye } else { :no }
    }
  }

  Ride.with_motions(day, motions)
}

// The Whip hangs back, out of everyone's way, until this many bills have been decided.
pub fn hang_back(edit ride: Ride, decided: Int) {
  while ride.decided < decided { ride.advance(0.05, Reins { gait: :trot }) }
}

pub fn gait_shown(tab: BrowserTab) -> Text {
  tab.texts(css(".gaits [aria-current=true]")).join(" ")
}

pub fn is_whip_yellow(color: TestColor) -> Bool { color.r > 200 and color.g > 140 and color.b < 30 }

// Finds the Whip's yellow coat on the canvas, and gives the x at which it starts. The coat is only
// a few pixels high and bobs with each stride, so this looks along several rows.
pub fn whip_column(tab: BrowserTab) -> Int? {
  for x in 300..700 by 10 {
    for y in [408.0, 414.0, 420.0, 426.0] {
      if is_whip_yellow(tab.color_at(css("canvas"), F64(x), y)) { return x }
    }
  }

  none
}
