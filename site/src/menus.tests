import random
import test_tabs { BoundingBox, BrowserTab, css, wait }
import ./helpers { Device, mount_up, narrow, open_game, saved_day }
import ./ride { Ride }
import ./twin { pass_bills }

with test_tabs

const title_card = ".title-card"
const pause = ".pause-dialog"

// A page in a window of this size.
data Visit { tab: BrowserTab, width: Int, height: Int }

// A kept Gazette gives the title card its second button, and reduced motion keeps the menus still.
fn visit(width: Int, height: Int, day: Int = 1, has_touch: Bool = false) -> Visit {
  device = Device { width, height, has_touch, reduces_motion: true }
  Visit { tab: open_game(device, "/?day={day}", kept: saved_day(day)), width, height }
}

fn Visit.pause(self) {
  @tab.click("Mount up")
  @tab.click("Pause")
  wait(1s)
}

// Boxes are laid out in fractions of a pixel, and scrolled by whole ones.
fn encloses(outer: BoundingBox, inner: BoundingBox) -> Bool {
  inner.x > outer.x - 1.0
    and inner.y > outer.y - 1.0
    and inner.x + inner.width < outer.x + outer.width + 1.0
    and inner.y + inner.height < outer.y + outer.height + 1.0
}

// The whole of the part shows, and isn't cut off by the window or by any box that it's in.
fn Visit.has_in_sight(self, menu: Str, part: Str) -> Bool {
  [box] = @tab.bounding_boxes(css("{menu} {part}")) else return false
  frames = @tab.bounding_boxes(css("{menu}, {menu} :has({part})"))
  window = BoundingBox { x: 0.0, y: 0.0, width: F64(@width), height: F64(@height) }
  encloses(window, box) and frames.all(frame => encloses(frame, box))
}

test "on a phone that's held sideways, the title card's last line isn't cut off" {
  expect visit(667, 320).has_in_sight(title_card, ".caption")
}

test "on a phone that's held sideways, the pause opens at its heading" {
  page = visit(667, 320)
  page.pause()
  expect page.has_in_sight(pause, "h2")
}

test "on a phone that's held upright, the title card has the advice on friends and on arrows" {
  page = visit(390, 800)
  expect page.tab.is_visible("Friends follow friends,")
  expect page.tab.is_visible("Arrows show opinions.")
}

test "the advice on the keys names the one for a canter" {
  tab = open_game()
  expect tab.has_text(css(".keys"), "C to canter")
}

const advice: List<Text> = List.filled_by(4, index => ".advice li:nth-child({index + 1})")
const pause_buttons: List<Text> = List.filled_by(3, index => "button:nth-child({index + 1})")

test "on a laptop, the title card explains small print, and all its text shows without scrolling" {
  set_time_limit(2m)
  page = visit(1280, each(720, 800, 841), day: each(1, Int.max_value()))
  expect page.tab.has_text(
    css(".small-print"),
    "If a bill passes, its small print changes the ride",
  )
  others: List<Text> = [
    "h1", ".premise", ".small-print", ".keys", ".primary", "button:not(.primary)", ".caption",
  ]
  expect (advice + others).filter(part => not page.has_in_sight(title_card, part)) == []
}

// Turns the wheel over a menu's text, and returns the parts that never come wholly into sight.
fn Visit.out_of_reach(self, menu: Str, parts: List<Text>) -> List<Text> {
  var unseen = parts
  for _ in 0..50 {
    unseen = unseen.filter(part => not @has_in_sight(menu, part))
    if unseen.is_empty() { break }
    @tab.scroll_by(css("{menu} .briefing"), 0, 15)
  }

  unseen
}

fn Visit.is_pause_clear_of_its_button(self) -> Bool {
  not @tab.bounding_box(css(pause)).overlaps(@tab.bounding_box(css(".tools > :last-child")))
}

fn Visit.expect_whole_menus(self) {
  expect @has_in_sight(title_card, "h1") and @has_in_sight(title_card, "button.primary")
  others: List<Text> = ["button:not(.primary)", ".keys"]
  expect @out_of_reach(title_card, advice + others + [".premise", ".small-print", ".caption"]) == []
  @pause()
  expect @has_in_sight(pause, "h2") and @has_in_sight(pause, "button.primary")
  expect @is_pause_clear_of_its_button()
  expect @out_of_reach(pause, advice + pause_buttons + [".keys"]) == []
}

test "on phones, a laptop and the longest windows, both menus open well and are whole" {
  set_time_limit(3m)
  (width, height) = each(
    (667, 320),
    (320, 568),
    (390, 800),
    (320, 321),
    (320, 521),
    (1280, 800),
    (2560, 320),
    (320, 2560),
  )
  visit(width, height, has_touch: width == 667 or width == 390).expect_whole_menus()
}

// Each pair lies either side of a change in menus.css's layout.
const either_side: List<(Int, Int)> = [
  (628, 320), (629, 320),    // The pause gets room to open beside Pause's place.
  (1280, 840), (1280, 841),  // The heading takes three lines.
  (320, 320), (321, 320),    // The window is no longer upright.
  (520, 520), (521, 521),    // The menus are no longer packed into a low window.
  (359, 640), (360, 640),    // Nor are they squeezed into a narrow one.
]

test "either side of each change in the layout, both menus open well and are whole" {
  set_time_limit(3m)
  (width, height) = each(either_side)
  visit(width, height).expect_whole_menus()
}

test "both menus are whole in the smallest window, on the day with the longest number" {
  set_time_limit(2m)
  visit(320, 320, day: Int.max_value()).expect_whole_menus()
}

// Each window takes seconds, so only a few are drawn. One that's any larger has room to spare.
test "both menus are whole in windows of random sizes" {
  set_time_limit(3m)
  var rng = random.new(each(1..=12))
  visit(rng.between(320, 900), rng.between(320, 900)).expect_whole_menus()
}

test "in the pause, Ride on has the focus, and Tab goes on to the other two buttons in turn" {
  tab = mount_up()
  tab.press("escape")
  buttons: List<Text> = ["Ride on", "Ride this bill again", "Start the day again"]
  expect tab.texts(css("{pause} button")) == buttons
  for button in buttons {
    expect tab.is_focused(button)
    tab.press("tab")
  }
}

test "the pause explains each piece in force, and starting the day again ends them all" {
  set_time_limit(3m)
  tab = mount_up(narrow)
  var twin = Ride(1)
  pass_bills(tab, edit twin, 2)
  tab.click("Pause")
  wait(1s)
  expect tab.texts(css(".in-force-explained li")) == [
    "Long Whip. Members edge away from you within 8 meters, in place of 6.",
    "Fog. A member's arrows show only within your pale circle.",
  ]

  for (width, height) in [(320, 568), (667, 320), (320, 320)] {
    tab.resize(width, height)
    tab.scroll_by(css("{pause} .briefing"), 0, -1000)
    page = Visit { tab, width, height }
    expect page.has_in_sight(pause, "h2") and page.has_in_sight(pause, "button.primary")
    pieces: List<Text> = [".in-force-explained li:first-child", ".in-force-explained li:last-child"]
    expect page.out_of_reach(pause, pieces + advice) == []
  }

  expect tab.count(css(".in-force")) == 1
  tab.click("Start the day again")
  tab.click("Pause")
  expect tab.count(css(".in-force, .in-force-explained")) == 0
}

test "with six pieces in force, a phone has the pause's heading and buttons in sight as it scrolls" {
  set_time_limit(6m)
  tab = mount_up(narrow, day: 12)
  var twin = Ride(12)
  pass_bills(tab, edit twin, 6)
  var fixed: List<Text> = pause_buttons + ["h2"]
  for is_used in [false, true] {
    if is_used {
      tab.click("Ride this bill again")
      fixed.push(".refusal")
    }

    tab.click("Pause")
    wait(1s)
    expect tab.count(css(".in-force-explained li")) == 6
    for (width, height) in [(320, 568), (667, 320), (320, 320)] {
      tab.resize(width, height)
      page = Visit { tab, width, height }
      expect page.is_pause_clear_of_its_button()
      for (distance, shown, hidden) in [(-2000, "h3", ".keys"), (2000, ".keys", "h3")] {
        tab.scroll_by(css("{pause} .briefing"), 0, F64(distance))
        expect fixed.filter(part => not page.has_in_sight(pause, part)) == []
        expect page.has_in_sight(pause, shown) and not page.has_in_sight(pause, hidden)
      }
    }
  }
}
