// The last Gazette, as it's kept from one visit to the next.
import json
import test_tabs { BrowserTab, becomes_true, css, wait }
import ./agenda { motions_for }
import ./helpers { Device, open_game, record_of_day, saved_day }

with test_tabs

const whole_ride = 190s

// A small window makes a long ride cheaper.
const small = Device { width: 320, height: 480 }

fn reload(tab: BrowserTab) {
  tab.reload()
  tab.set_frame_rate(small.frames_a_second)
}

fn offer_of(day: Int) -> Text { "Read the last Gazette (day {day})" }

fn title_buttons(tab: BrowserTab) -> List<Text> { tab.texts(css(".title-card button")) }

// All that the open Gazette says and marks, in both arrangements.
fn whole_gazette(tab: BrowserTab) -> List<Text> {
  var parts = List<Text>()
  for arrangement in ["By member", "By bill"] {
    tab.click(arrangement)
    parts += tab.texts(css(".gazette, .gazette :has(> mark)"))
  }

  parts
}

fn is_starting(tab: BrowserTab, day: Int) -> Bool {
  tab.address() == "/?day={day}"
    and tab.is_visible("Bill 1 of 7")
    and tab.texts(css(".bill h2")) == ["{motions_for(day)[0].bill.title} Bill"]
}

test "the Gazette outlasts a reload, an unfinished ride and the parade, until the next is printed" {
  set_time_limit(8m)
  tab = open_game(small)
  expect title_buttons(tab) == ["Mount up"]
  tab.click("Mount up")
  wait(whole_ride)
  printed = whole_gazette(tab)

  reload(tab)
  expect title_buttons(tab) == ["Mount up", "Read the last Gazette (day 1)"]
  tab.click(offer_of(1))

  // The islands of the Boundary leave the horse among the Noes, where it turns one at the last
  // rock.
  expect tab.texts(css(".masthead dd")) == ["0 of 7", "Passenger", "1"]
  expect tab.count(css("[data-rock='7'] .aye mark")) == 1
  expect tab.texts(css(".laws .caption"))
    == ["Beard Sanctuary Act", "Snail Speed Limit Act", "Second Breakfast Act"]
  expect tab.texts(css("[data-rock='1'] .verdict")) == ["Failed on a tie, 12–12"]
  expect tab.texts(css(".small-print")) == [
    "Small print: Long Whip. Members shy from further off.",
    "Small print: Fog. Only nearby arrows show.",
    "Small print: Mud. Your horse turns wider.",
    "Small print: Boundary. Later rocks move to the right.",
    "Small print: Free Vote. Two members rebel on each bill.",
    "Small print: Repeal. All small print ends.",
    "Small print: None",
  ]
  expect tab.texts(css(".in-force"))
    == ["Nothing", "Nothing", "Fog", "Fog", "Fog and Boundary", "Fog and Boundary", "Nothing"].map(
      pieces => "In force at this rock: {pieces}"
    )
  expect whole_gazette(tab) == printed and tab.is_visible("Print")

  tab.click("Ride the next day")
  wait(85s)
  expect tab.is_visible("Bill 4 of 7")
  reload(tab)
  wait(4m)
  reload(tab)
  tab.click(offer_of(1))
  expect whole_gazette(tab) == printed

  // The Gazette is kept as soon as the last result is announced.
  tab.click("Ride the next day")
  wait(170s)
  expect becomes_true(20s, () => tab.count(css(".score :is(.met, .missed)")) == 7)
  expect tab.count(css(".gazette")) == 0
  reload(tab)
  expect title_buttons(tab) == ["Mount up", offer_of(2)]
}

test "a kept Gazette goes by its own day, and the title card by the one in the address" {
  tab = open_game(small, "/?day=12", kept: saved_day(1))
  (button, day) = each(("Mount up", 12), ("Ride this day again", 1), ("Ride the next day", 2))
  if button != "Mount up" {
    tab.click(offer_of(1))
    expect tab.is_visible("The official record · Day 1 · Price one carrot")
  }

  tab.click(button)
  expect is_starting(tab, day)
}

test "a kept Gazette stays as printed, though its day now has other bills, orders and opinions" {
  // An older version dealt this day as day 2 is dealt now, and had a bill that's since been
  // dropped.
  other = record_of_day(2)
  saved = json.encode(other).replace(other.entries[0].bill.title, "Fog Folding")
  tab = open_game(small, kept: saved)
  tab.click(offer_of(2))
  printed = whole_gazette(tab)
  expect tab.is_visible("Fog Folding Bill") and tab.count(css(".voters mark")) > 0

  tab.store(:local, "gazette", saved.replace(`"day":2`, `"day":9`))
  reload(tab)
  tab.click(offer_of(9))
  expect whole_gazette(tab) == printed.map(part => part.replace("Day 2", "Day 9"))
}

// The last version without small print saved this Gazette, and printed it like this.
const old_record: Str = embed "golden/before_small_print.json"
const old_printout: Str = embed "golden/before_small_print.txt"

test "a Gazette that was kept before there was small print opens as it was printed" {
  tab = open_game(small, kept: old_record)
  tab.click(offer_of(2))
  expect tab.texts(css(".masthead dl, .laws, .division")).join("\n") == old_printout.trim()
}

test "what isn't a sound record isn't offered, and the next ride's Gazette takes its place" {
  set_time_limit(5m)
  on_both_sides = saved_day(3).replace(`"noes":[`, `"noes":[0,`)
  tab = open_game(small, kept: each("Dear diary", on_both_sides[..]))
  expect title_buttons(tab) == ["Mount up"]
  tab.click("Mount up")
  wait(whole_ride)
  printed = whole_gazette(tab)
  reload(tab)
  tab.click(offer_of(1))
  expect whole_gazette(tab) == printed
}

test "if the device won't save, the ride ends with its own Gazette, and the older one is still kept" {
  set_time_limit(3m)
  tab = open_game(small, kept: saved_day(3))
  tab.set_storage_full(true)
  tab.click("Mount up")
  wait(whole_ride)
  expect tab.has_text(css(".unkept"), "wouldn't save")
  expect not tab.has_text(css("body"), "couldn't be saved")
  expect tab.is_visible("The official record · Day 1 · Price one carrot")
  expect tab.texts(css(".division h3")) == motions_for(1).map(motion => "{motion.bill.title} Bill")
  reload(tab)
  expect title_buttons(tab) == ["Mount up", offer_of(3)]
}

test "a ride that ends in another tab is offered here, but doesn't change a Gazette that's open" {
  tab = open_game(small, kept: saved_day(1))
  tab.store(:local, "gazette", saved_day(2))
  tab.click(offer_of(2))
  printed = whole_gazette(tab)
  tab.store(:local, "gazette", saved_day(3))
  expect whole_gazette(tab) == printed
}

test "the largest day can be kept and read, and the day after it is the first" {
  tab = open_game(small, kept: saved_day(Int.max_value()))
  tab.click(offer_of(Int.max_value()))
  tab.click("Ride the next day")
  expect is_starting(tab, 1)
}
