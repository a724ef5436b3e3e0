// The day in the address, the ride's clock, and what starts and stops it.
import test_tabs { BrowserTab, TestColor, css, wait }
import ./helpers { Device, mount_up, narrow, open_game }

with test_tabs

test "an address with no sensible day opens the first" {
  tab = open_game(address: each("/?day=0", "/?day=-4", "/?day=soon", "/?day=99999999999999999999"))
  expect tab.is_visible("Day 1 · 7 bills · about three minutes")
}

test "votes that were cast behind the title don't count" {
  set_time_limit(2m)
  tab = open_game(narrow)
  wait(30s)
  tab.click("Mount up")
  expect tab.is_visible("Bill 1 of 7") and tab.texts(css(".clock")) == ["Rock in 26 s"]
  expect tab.count(css(".score .missed, .announcement")) == 0
}

test "a pause stops the clock, and starting again resets it" {
  tab = mount_up()
  wait(3.6s)
  tab.click("Pause")
  wait(5s)
  tab.click("Ride on")
  expect tab.texts(css(".clock")) == ["Rock in 23 s"]
  tab.click("Pause")
  tab.click("Start the day again")
  expect tab.texts(css(".clock")) == ["Rock in 26 s"]
}

test "leaving the tab pauses a ride, but not the title" {
  tab = open_game()
  tab.hide()
  tab.show()
  tab.click("Mount up")
  tab.hide()
  tab.show()
  expect tab.is_visible("The House is grazing")
}

test "no frame moves the ride on by more than a quarter of a second" {
  tab = mount_up(Device { frames_a_second: 1 })
  wait(22s)
  expect tab.texts(css(".clock")) == ["Rock in 21 s"]
}

// A grid of the canvas's colors, over the sky, the fields, the trail and the House.
fn picture(tab: BrowserTab) -> List<TestColor> {
  var colors = List<TestColor>()
  for x in 40..960 by 80 {
    for y in 40..640 by 80 { colors.push(tab.color_at(css("canvas"), F64(x), F64(y))) }
  }

  colors
}

test "reduced motion stills the House behind the title card, but not the ride" {
  set_time_limit(2m)
  reduces_motion = each(true, false)
  tab = open_game(Device { reduces_motion })
  wait(500ms)
  before = picture(tab)
  wait(10s)
  expect Set.of(before).size > 5 and (picture(tab) == before) == reduces_motion
  tab.click("Mount up")
  wait(10.6s)
  expect tab.texts(css(".clock")) == ["Rock in 16 s"]
}
