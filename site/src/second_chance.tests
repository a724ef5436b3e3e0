// "Ride this bill again", as it's used on the page.
import json
import test_tabs { BrowserTab, becomes_true, css, wait }
import ./helpers { gait_shown, is_whip_in_middle, mount_up, narrow, saved_day }
import ./record { Record, record_of }
import ./ride { Ride }
import ./twin { follow_frame, pass_bills, ride_frames }

with test_tabs

const again = "Ride this bill again"
const used = "Your second chance has been used."
const too_late = "Too late: votes on this bill are cast."

fn ride_again(tab: BrowserTab) {
  tab.click("Pause")
  tab.click(again)
  expect not tab.is_visible("The House is grazing")
}

// Pauses, and gives the reason why the button is disabled, if it is.
fn pause_for_refusal(tab: BrowserTab) -> Text? {
  tab.click("Pause")
  reason = tab.texts(css(".refusal")).first()
  expect tab.is_disabled(again) == (reason is not none) and tab.is_focused("Ride on")
  reason
}

fn bill_and_clock(tab: BrowserTab) -> List<Text> { tab.texts(css(".bill h2, .clock")) }

test "the horse is put back in the middle, and a key or pointer that's still down isn't held" {
  set_time_limit(3m)
  tab = mount_up()
  if each(true, false) {
    tab.key_down("right")
  } else {
    tab.point_at(css("canvas"), 600, 455)
    tab.pointer_down()
  }

  wait(10s)
  expect not is_whip_in_middle(tab)
  tab.press("escape")
  tab.press("tab")
  tab.press("enter")
  expect bill_and_clock(tab) == ["Sheep Census Bill", "Rock in 26 s"]
  expect gait_shown(tab) == "Gallop"
  wait(2s)
  expect is_whip_in_middle(tab)
  wait(27s)
  expect tab.texts(css(".announcement h2")) == ["Failed on a tie, 12–12"]
}

test "riding the fifth bill again leaves the first four, their small print and the kept Gazette" {
  set_time_limit(4m)
  tab = mount_up(narrow)
  kept = saved_day(3)
  tab.store(:local, "gazette", kept)
  wait(119s)
  expect becomes_true(2s, () => bill_and_clock(tab) == ["Owl Questions Bill", "Rock in 10 s"])
  ride_again(tab)
  expect bill_and_clock(tab) == ["Owl Questions Bill", "Rock in 25 s"]
  expect (tab.count(css(".score .met")), tab.count(css(".score .missed"))) == (0, 4)
  expect tab.texts(css(".in-force b")) == ["Fog", "Boundary"]
  expect tab.count(css(".announcement")) == 0
  expect tab.stored(:local, "gazette") == kept

  wait(85s)
  verdicts = tab.texts(css(".verdict"))
  expect verdicts.size == 7
    and verdicts[..6] == [
      "Failed on a tie, 12–12",
      "Passed 16–8",
      "Failed on a tie, 12–12",
      "Passed 16–8",
      "Failed 8–16",
      "Passed 20–4",
    ]
  expect tab.count(css(".gazette")) == 1 and not tab.has_text(css(".gazette"), "chance")
}

test "a result that's showing goes and doesn't come back, but the next one shows" {
  set_time_limit(2m)
  tab = mount_up(narrow)
  wait(52s)
  expect becomes_true(3s, () => tab.is_visible("Bill 3 of 7"))
  wait(2s)
  expect tab.texts(css(".announcement .caption")) == ["Beard Sanctuary Bill"]
  expect bill_and_clock(tab) == ["Rooster Hours Bill", "Rock in 23 s"]
  ride_again(tab)
  expect bill_and_clock(tab) == ["Rooster Hours Bill", "Rock in 25 s"]
  for _ in 0..10 {
    expect tab.count(css(".announcement")) == 0
    wait(500ms)
  }

  expect tab.texts(css(".in-force b")) == ["Fog"] and tab.count(css(".score .missed")) == 2
  wait(23s)
  expect tab.texts(css(".announcement .caption")) == ["Rooster Hours Bill"]
}

test "once the second chance is used its button is disabled, until the day is started again" {
  set_time_limit(2m)
  tab = mount_up(narrow)
  wait(32s)
  ride_again(tab)
  for (time, bill) in [(10s, "Bill 2 of 7"), (26s, "Bill 3 of 7")] {
    wait(time)
    expect tab.is_visible(bill) and pause_for_refusal(tab) == used
    tab.click("Ride on")
  }

  tab.click("Pause")
  tab.click("Start the day again")
  wait(5s)
  expect pause_for_refusal(tab) is none
  tab.click(again)
  expect bill_and_clock(tab) == ["Sheep Census Bill", "Rock in 26 s"]
}

test "a second chance that wasn't used isn't carried over to the next ride" {
  tab = mount_up(narrow)
  tab.click("Pause")
  tab.click("Start the day again")
  ride_again(tab)
  expect pause_for_refusal(tab) == used
}

test "the second chance is refused, and isn't spent, during a vote and while the last result shows" {
  set_time_limit(3m)
  tab = mount_up(narrow)
  wait(24s)
  expect becomes_true(3s, () => tab.is_visible("Votes cast"))
  expect pause_for_refusal(tab) == too_late
  tab.click("Ride on")
  wait(3s)
  expect tab.is_visible("Bill 2 of 7") and pause_for_refusal(tab) is none
  tab.click("Ride on")

  wait(152s)
  expect becomes_true(5s, () => tab.count(css(".score .missed")) == 7)
  expect pause_for_refusal(tab) == too_late
}

test "the seventh bill is ridden again under the same six pieces, and with the same rebels" {
  set_time_limit(6m)
  tab = mount_up(narrow, day: 12)
  var twin = Ride(12)
  pass_bills(tab, edit twin, 6)
  stances = twin.riders.map(rider => rider.stance)
  ride_frames(edit twin, 40)
  ride_again(tab)
  twin.ride_again()
  expect twin.riders.map(rider => rider.stance) == stances
  expect twin.riders.count(rider => rider.stance != twin.motions[6].stances[rider.seat]) == 2
  expect twin.course.rock(6).x == 3.0

  // The last result shows, though it's that of the bill that was ridden again.
  wait(28s)
  expect tab.count(css(".announcement")) == 1
  wait(5s)
  expect tab.texts(css("[data-rock='7'] .in-force"))
    == ["In force at this rock: Fog, Boundary, Sulks, Free Vote, Mud and Long Whip"]
  while not twin.is_over() { follow_frame(edit twin) }
  expect json.try_decode<Record>(tab.stored(:local, "gazette") else "") == record_of(twin)
}
