// The day in the address, the ride's clock, and what starts and stops it.
import test_tabs { css, wait }
import ./helpers { mount_up, narrow, open_game }

with test_tabs

test "an address with no sensible day opens the first" {
  tab = open_game(address: each("/?day=0", "/?day=-4", "/?day=soon", "/?day=99999999999999999999"))
  expect tab.is_visible("Day 1 · 7 bills · about three minutes")
}

test "votes that were cast behind the title don't count" {
  set_time_limit(2m)
  tab = open_game(narrow)
  wait(30s)
  tab.click("Mount up")
  expect tab.is_visible("Bill 1 of 7") and tab.texts(css(".clock")) == ["Rock in 26 s"]
  expect tab.count(css(".score .missed, .announcement")) == 0
}

test "a pause stops the clock, and starting again resets it" {
  tab = mount_up()
  wait(3.6s)
  tab.click("Pause")
  wait(5s)
  tab.click("Ride on")
  expect tab.texts(css(".clock")) == ["Rock in 23 s"]
  tab.click("Pause")
  tab.click("Start the day again")
  expect tab.texts(css(".clock")) == ["Rock in 26 s"]
}

test "leaving the tab pauses a ride, but not the title" {
  tab = open_game()
  tab.hide()
  tab.show()
  tab.click("Mount up")
  tab.hide()
  tab.show()
  expect tab.is_visible("The House is grazing")
}
