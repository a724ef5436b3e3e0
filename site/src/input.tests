// Keys that are still down when a ride starts or goes on.
import test_tabs { BrowserTab, css, wait }
import ./helpers { mount_up, whip_column }

with test_tabs

fn keep_repeating(tab: BrowserTab, keys: Str, seconds: Int) {
  for _ in 0..2 * seconds {
    for key in keys.words() { tab.key_repeat(key) }
    wait(500ms)
  }
}

fn gait_shown(tab: BrowserTab) -> Text { tab.texts(css(".gaits [aria-current=true]")).join(" ") }

test "a key that's still repeating doesn't steer a bill that's ridden again, until it's pressed afresh" {
  set_time_limit(2m)
  tab = mount_up()
  wait(3s)
  with_no_key = whip_column(tab)
  expect with_no_key is some(460..=490)
  tab.key_down("right")
  keep_repeating(tab, "right", 10)
  tab.click("Pause")
  tab.click("Ride this bill again")
  keep_repeating(tab, "right", 3)
  expect whip_column(tab) == with_no_key

  tab.key_up("right")
  tab.key_down("right")
  wait(500ms)
  tab.key_up("right")
  wait(3s)
  expect whip_column(tab) is some(520..=560)
}

test "nor does it slow the horse after a pause, but a fresh press and its repeats do" {
  set_time_limit(2m)
  tab = mount_up()
  tab.key_down("down")
  keep_repeating(tab, "down", 1)
  expect gait_shown(tab) == "Trot"
  tab.click("Pause")
  tab.click(each("Ride on", "Start the day again"))
  keep_repeating(tab, "down", 1)
  expect gait_shown(tab) == "Gallop"

  tab.key_up("down")
  tab.key_down("down")
  keep_repeating(tab, "down", 1)
  expect gait_shown(tab) == "Trot"
}
