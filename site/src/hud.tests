import test_tabs { BrowserTab, becomes_true, css, wait }
import ./agenda { motions_for }
import ./helpers { foot_height, mount_up, narrow }
import ./ride { Ride }
import ./twin { pass_bills }

with test_tabs

test "the boards show the bill, the orders, the forecast and the time to the rock" {
  tab = mount_up()
  bill = motions_for(1)[0].bill
  expect tab.texts(css(".bill h2, .bill p")) == [
    "{bill.title} Bill",
    bill.law,
    "Small print: Long Whip. Members shy from further off.",
    "Your orders: Pass it",
  ]
  expect tab.texts(css(".figures span")) == ["Aye 12", "12 No"]
  wait(10.6s)
  expect tab.texts(css(".clock")) == ["Rock in 16 s"]
}

test "a tie is announced as a failure, and then the next bill is read" {
  set_time_limit(2m)
  tab = mount_up()
  expect becomes_true(27s, () => tab.is_visible("Votes cast"))

  // Only the leading party has reached the rock, and they're for the bill.
  [ayes, noes] = tab.texts(css(".figures b")) else panic("there are two figures")
  expect ayes.to_int() is some(1..=4) and noes == "0"
  wait(3s)
  expect tab.texts(css(".announcement h2, .outcome"))
    == ["Failed on a tie, 12–12", "× Orders missed"]
  expect tab.is_visible("Bill 2 of 7") and tab.is_visible("Your orders: Defeat it")
  second = motions_for(1)[1].bill
  expect tab.texts(css(".bill h2, .bill .law")) == ["{second.title} Bill", second.law]
  expect (tab.count(css(".score .met")), tab.count(css(".score .missed"))) == (0, 1)
  wait(12s)
  expect tab.count(css(".announcement")) == 0
  expect tab.texts(css(".figures span")) == ["Aye 16", "8 No"]
  expect (tab.count(css(".benches .aye")), tab.count(css(".benches .no"))) == (16, 8)
}

test "with no hands on day 1, the boards follow the small print from rock to rock" {
  set_time_limit(3m)
  tab = mount_up(narrow)
  wait(2.5s)

  // After each rock, these are the news, what's in force, and the next bill's small print.
  var shown = List<Text>()
  for _ in 0..6 {
    wait(26s)
    expect tab.count(css(".announcement")) == 1
    parts: List<Text> = [".change", ".in-force b", ".small-print b"]
    shown.push(parts.map(part => tab.texts(css(part)).join(", ")).join(" | "))
  }

  expect shown == [
    " |  | Fog.",
    "Fog is now in force | Fog | Mud.",
    " | Fog | Boundary.",
    "Boundary is now in force | Fog, Boundary | Free Vote.",
    " | Fog, Boundary | Repeal.",
    "Repealed: Fog and Boundary |  | ",
  ]
}

const phones_and_monitor: List<(Int, Int)> = [
  (320, 320), (320, 568), (344, 880), (480, 320), (568, 320), (667, 320), (844, 390), (1920, 1080),
]

// Each pair lies either side of a change in hud.css's layout.
const either_side: List<(Int, Int)> = [
  (1150, 700), (1151, 700),  // The result gets a place between the boards.
  (960, 700), (961, 700),    // What's in force gets its full size.
  (600, 800), (601, 800),    // The boards get their full size, by the width...
  (601, 520), (601, 521),    // ...and by the height.
  (600, 600), (600, 599),    // The boards are no longer stacked, by the shape...
  (430, 320), (431, 320),    // ...and by the width.
  (320, 400), (320, 401),    // Stacked boards are no longer shrunk.
  (559, 320), (560, 320),    // What's in force fits beside small gaits...
  (620, 800), (621, 800),    // ...and beside those of full size.
  (359, 640), (360, 640),    // The gaits are no longer squeezed.
]

fn expect_clear_in_every_window(tab: BrowserTab) {
  for (width, height) in phones_and_monitor + either_side {
    tab.resize(width, height)

    // In a narrow window the result covers the count on purpose.
    for board in [".announcement", ".count"] {
      boxes = tab.bounding_boxes(css(".bill, {board}, .gaits, .in-force, .tools"))
      expect boxes.size == 5
      for index, box in boxes {
        expect box.x >= 0.0 and box.x + box.width <= F64(width)
        expect not boxes[..index].any(other => other.overlaps(box))
      }
    }

    // The camera keeps the riders above this.
    expect tab.bounding_boxes(css(".gaits, .tools")).all(box => box.y >= F64(height - foot_height))

    // What's in force is down there too, or else takes just one line above it.
    strip = tab.bounding_box(css(".in-force"))
    expect strip.y >= F64(height - (if width > 620 { foot_height } else { foot_height + 20 }))
    expect not tab.overflows_horizontally(css(".in-force"))
  }
}

test "in any window, the orders, the result, the gaits and the buttons keep clear of each other" {
  set_time_limit(3m)
  tab = mount_up(narrow)

  // The third order is the longest, and it's read while the second result is announced.
  wait(54.5s)
  tab.click("Pause")
  wait(1s)
  expect tab.is_visible("Your orders: Get Dame Prudence Stiff to vote No")
  expect_clear_in_every_window(tab)
}

test "with six pieces in force, all six are named, and the ride's parts keep clear of each other" {
  set_time_limit(5m)
  tab = mount_up(narrow, day: 12)
  var twin = Ride(12)
  pass_bills(tab, edit twin, 6)
  tab.click("Pause")
  wait(1s)
  expect tab.texts(css(".change")) == ["Long Whip is now in force"]
  expect tab.texts(css(".in-force b"))
    == ["Fog", "Boundary", "Sulks", "Free Vote", "Mud", "Long Whip"]
  expect_clear_in_every_window(tab)
}
