// Keys and fingers that are still down when a ride starts or goes on.
import test_tabs { BrowserTab, css, wait }
import ./helpers { gait_shown, is_whip_in_middle, mount_up, open_game, saved_day, whip_column }

with test_tabs

fn keep_repeating(tab: BrowserTab, keys: Str, seconds: Int) {
  for _ in 0..2 * seconds {
    for key in keys.words() { tab.key_repeat(key) }
    wait(500ms)
  }
}

test "a key that's still repeating doesn't steer a bill that's ridden again, until it's pressed afresh" {
  set_time_limit(2m)
  tab = mount_up()
  wait(3s)
  with_no_key = whip_column(tab)
  expect is_whip_in_middle(tab)
  tab.key_down("right")
  keep_repeating(tab, "right", 10)
  tab.click("Pause")
  tab.click("Ride this bill again")
  keep_repeating(tab, "right", 3)
  expect whip_column(tab) == with_no_key

  tab.key_up("right")
  tab.key_down("right")
  wait(500ms)
  tab.key_up("right")
  wait(3s)
  expect whip_column(tab) is some(520..=560)
}

test "nor does it slow the horse after a pause, but a fresh press and its repeats do" {
  set_time_limit(2m)
  tab = mount_up()
  tab.key_down("down")
  keep_repeating(tab, "down", 1)
  expect gait_shown(tab) == "Trot"
  tab.click("Pause")
  tab.click(each("Ride on", "Start the day again"))
  keep_repeating(tab, "down", 1)
  expect gait_shown(tab) == "Gallop"

  tab.key_up("down")
  tab.key_down("down")
  keep_repeating(tab, "down", 1)
  expect gait_shown(tab) == "Trot"
}

fn expect_no_reins(tab: BrowserTab) {
  expect gait_shown(tab) == "Gallop" and is_whip_in_middle(tab)
}

test "whichever way a ride starts or goes on, no key counts that was down before" {
  set_time_limit(4m)
  tab = open_game(kept: saved_day(1))
  read = "Read the last Gazette (day 1)"
  clicks: List<Text> = each(
    ["Mount up"],
    [read, "Ride the next day"],
    [read, "Ride this day again"],
    ["Mount up", "Pause", "Ride on"],
    ["Mount up", "Pause", "Ride this bill again"],
    ["Mount up", "Pause", "Start the day again"],
  )

  // None of these cancels another. The first of them is held from the start, and the rest are
  // pressed in the last menu.
  keys = each("left a up w", "s down right d", "c")
  for index, button in clicks {
    for place, key in keys.words().list() {
      if index == (if place == 0 { 0 } else { clicks.size - 1 }) { tab.key_down(key) }
    }

    tab.click(button)
  }

  keep_repeating(tab, keys, 1)
  expect_no_reins(tab)
}

test "nor does a key or a finger that stays down while Escape pauses and rides on" {
  set_time_limit(2m)
  tab = mount_up()
  tab.key_down("c")
  tab.finger_down(css("canvas"), 300, 300)
  for _ in 0..2 { tab.press("escape") }
  tab.finger_move(css("canvas"), 320, 300)
  keep_repeating(tab, "c", 1)
  expect_no_reins(tab)
}
