import json
import test_tabs { BrowserTab, becomes_true, css, role, wait }
import ./agenda { motions_for }
import ./helpers { Foregone, hang_back, mount_up, narrow, open_game, ride_opening_with }
import ./house { Party, seats }
import ./record { record_of }

with test_tabs

fn printed(tab: BrowserTab, rock: Int, selector: Str) -> List<Text> {
  tab.texts(css("[data-rock='{rock}'] {selector}"))
}

fn expect_same_by_member(tab: BrowserTab) {
  ayes = List.filled_by(7, index => printed(tab, index + 1, ".aye li"))
  marked = tab.texts(css(".voters mark"))
  turned = List.filled_by(7, index => printed(tab, index + 1, "mark"))
  bills = tab.texts(css(".division h3"))
  tab.click("By member")
  expect tab.texts(css(".roll-call thead th"))[2..9].map(title => "{title} Bill") == bills
  cells = tab.texts(css(".roll-call tbody tr > *"))
  for seat in seats {
    (name, row) = (name_of(seat), cells[seat * 10..seat * 10 + 10])
    expect row[0] == name and row[9] == "{marked.count(other => other == name)}"
    expect row[1] == Party.all[seat / 4].title
    for rock, names in ayes {
      expect row[2 + rock] == (if names.has(name) { "Aye" } else { "No" })
    }
  }

  for rock, names in turned {
    rows = css(".roll-call tbody tr:has(> :nth-child({rock + 3}) mark) > :first-child")
    expect tab.texts(rows).sorted() == names.sorted()
  }
}

test "when the Whip hangs back, the record has everyone voting as they think" {
  set_time_limit(5m)
  tab = mount_up(narrow, day: 3)
  tab.key_down("down")
  wait(190s)
  expect tab.texts(css(".masthead dd")) == ["0 of 7", "Passenger", "0"]

  var laws = List<Text>()
  for index, motion in motions_for(3) {
    expect printed(tab, index + 1, "h3") == ["{motion.bill.title} Bill"]
    expect printed(tab, index + 1, ".orders") == ["× Missed: {motion.order.wording()}"]
    for side in Side.all {
      names = seats.filter(seat => motion.stances[seat].opinion.side == side).map(name_of)
      expect printed(tab, index + 1, ".voters.{side.name} li") == names
      if side == :aye and names.size > 12 { laws += ["{motion.bill.title} Act", motion.bill.law] }
    }
  }

  expect tab.texts(css(".laws li > *")) == laws
  expect printed(tab, 1, ".verdict") == ["Failed on a tie, 12–12"]
  expect printed(tab, 4, ".verdict") == ["Passed 16–8"]
  expect printed(tab, 7, ".verdict") == ["Failed 8–16"]
  expect printed(tab, 1, "i") == [motions_for(3)[0].bill.otherwise]
  expect printed(tab, 4, "i") == [motions_for(3)[3].bill.law]
  expect not tab.overflows_horizontally(css("html"))

  tab.click("Ride the next day")
  expect tab.is_visible("{motions_for(4)[0].bill.title} Bill") and tab.address() == "/?day=4"
  expect tab.count(css(".score .missed")) == 0
}

test "when the Whip meddles, the record matches what was announced on the trail" {
  set_time_limit(5m)
  tab = mount_up()

  // The Whip rides out behind the Noes, comes up alongside them, and eases them over.
  tab.point_at(css("canvas"), 480, 560)
  tab.pointer_down()
  for (x, y) in [
    (480, 560), (740, 560), (690, 400), (610, 400), (570, 400), (530, 400), (490, 400), (460, 400),
  ] {
    tab.point_at(css("canvas"), F64(x), F64(y))
    wait(3s)
  }

  var announced = List<Text>(), news = List<Text>(), praised = List<Bool>()
  for _ in 0..7 {
    expect becomes_true(30s, () => tab.count(css(".announcement")) == 1)
    announced += tab.texts(css(".announcement h2"))
    news += tab.texts(css(".announcement .caption, .announcement .law"))
    praised.push(tab.texts(css(".outcome")) == ["✓ Orders carried out"])
    wait(20s)
  }

  expect tab.texts(css(".verdict")) == announced
  expect tab.texts(css(".division h3, .division i")) == news
  expect tab.texts(css(".division .orders")).map(line => line.starts_with("✓")) == praised
  expect printed(tab, 1, ".orders") == ["✓ Carried out: Pass it"]
  for index, motion in motions_for(1) {
    (ayes, noes) = (printed(tab, index + 1, ".aye li"), printed(tab, index + 1, ".no li"))
    expect (ayes + noes).sorted() == seats.map(name_of).sorted()
    expect announced[index].ends_with(" {ayes.size}–{noes.size}")
    expect printed(tab, index + 1, "h4") == ["Aye: {ayes.size}", "No: {noes.size}"]
    turned =
      seats.filter(seat => ayes.has(name_of(seat)) != (motion.stances[seat].opinion.side == :aye))
    expect printed(tab, index + 1, "mark").sorted() == turned.map(name_of).sorted()
  }

  figures = tab.texts(css(".masthead dd"))
  (met, marked) = (tab.count(css(".orders.met")), tab.count(css(".voters mark")))
  expect figures[0] == "{met} of 7" and figures[2] == "{marked}"

  tab.pointer_up()
  expect_same_by_member(tab)
  tab.click("Ride this day again")
  expect tab.is_visible("{motions_for(1)[0].bill.title} Bill")
}

test "when the whole House votes against every bill, the Gazette says that nothing passed" {
  var ride = ride_opening_with(motions_for(1)
    .map(motion => Foregone { small_print: motion.small_print, passes: false }))
  hang_back(edit ride, 7)
  tab = open_game(kept: json.encode(record_of(ride)))
  tab.click("Read the last Gazette (day 1)")
  expect tab.texts(css(".verdict")) == List.filled(7, "Failed 0–24")
  expect tab.count(css(".laws li")) == 0
  expect tab.is_visible("Nothing passed today. The country is said to be relieved.")
  expect tab.texts(css(".masthead dd")) == ["3 of 7", "Junior Whip", "0"]
}

test "with no hands on day 12, three Acts pass, and their small print is in force at the end" {
  set_time_limit(3m)
  tab = mount_up(narrow, day: 12)
  wait(190s)
  expect tab.texts(css(".aye h4")) == [12, 8, 16, 16, 20, 12, 8].map(ayes => "Aye: {ayes}")
  expect tab.texts(css(".laws .caption"))
    == ["Nap Protection Act", "Staircase Honesty Act", "Cheese Peerage Act"]
  expect tab.count(css(".voters mark")) == 0
  for rock in [6, 7] {
    expect printed(tab, rock, ".in-force") == ["In force at this rock: Sulks, Free Vote and Mud"]
  }
}

// An A4 sheet has about this many pixels between its margins.
const sheet_width = 718

// A column can't be narrower than the longest word of its bill's title.
fn letters_across(day: Int) -> Int {
  motions_for(day)
    .sum(motion => motion.bill.title.words().list().map(word => word.size).max() else 0)
}

fn widest_of(days: Int) -> Int {
  List.filled_by(days, index => index + 1).max_by(letters_across) else panic("there are days")
}

test "every vote fits on a monitor and on the paper, by bill or by member" {
  set_time_limit(5m)
  tab = mount_up(narrow, day: each(2, widest_of(5000)))
  wait(190s)
  tab.click("By member")
  for width in [1100, 1280, 1920] {
    tab.resize(width, 800)
    expect not tab.overflows_horizontally(role(:region, "Each member's votes"))
  }

  tab.resize(sheet_width, 1000)
  for (arrangement, votes) in [
    ("By bill", ".voters li"),
    ("By member", ".roll-call td :is(b, mark)"),
  ] {
    tab.click(arrangement)
    tab.set_printing(true)
    boxes = tab.bounding_boxes(css(votes))
    expect boxes.size == 7 * 24 and not tab.is_visible("Print")
    expect boxes.all(box => box.width > 0.0 and box.x + box.width <= F64(sheet_width))
    expect not tab.overflows_horizontally(css("html"))
    tab.set_printing(false)
  }
}
