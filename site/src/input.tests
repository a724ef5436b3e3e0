// The keys, the mouse and fingers, as they ride and pause. tools.tests has Mute and Pause.
import test_tabs { BrowserTab, css, wait }
import ./helpers {
  gait_shown, is_whip_in_middle, mount_up, narrow, open_game, saved_day, tablet, whip_column,
}

with test_tabs

// The keys

test "a key steers the horse for as long as it's held" {
  tab = mount_up()
  wait(500ms)
  expect is_whip_in_middle(tab)
  key = each("left", "a")
  tab.key_down(key)
  wait(500ms)
  tab.key_up(key)
  wait(3s)
  expect whip_column(tab) is some(390..=430)
}

test "the gait follows the keys, and goes back to a gallop" {
  set_time_limit(2m)
  tab = mount_up()
  (keys, gait) = each(
    ("up", "Charge"),
    ("down", "Trot"),
    ("c", "Canter"),
    ("c down", "Trot"),
    ("c up", "Charge"),
    ("c up down", "Canter"),
  )
  for key in keys.words() { tab.key_down(key) }
  wait(1s)
  expect gait_shown(tab) == gait
  for key in keys.words() { tab.key_up(key) }
  wait(1s)
  expect gait_shown(tab) == "Gallop"
}

test "C with Ctrl, Alt or Meta is left to the browser" {
  tab = mount_up()
  tab.key_down(each("ctrl", "alt", "meta"))
  tab.key_down("c")
  wait(1s)
  expect gait_shown(tab) == "Gallop"
}

// Holds a key from the start of day 1, and lists the gaits that show in turn from 10 to 20 seconds.
fn gaits_at_the_limit(key: Str) -> List<Text> {
  tab = mount_up(narrow)
  tab.key_down(key)
  wait(10s)

  // No gait is brief enough to slip between these frames.
  tab.set_frame_rate(5)
  var gaits: List<Text> = [gait_shown(tab)]
  for _ in 0..50 {
    wait(200ms)
    gait = gait_shown(tab)
    if gaits.last() != gait { gaits.push(gait) }
  }

  gaits
}

test "a horse that's as far from the House as it will go settles into a gallop" {
  set_time_limit(2m)
  expect gaits_at_the_limit(each("up", "down", "c")) == ["Gallop"]
}

test "a horse that's steered that far back changes gait at most ten times in ten seconds" {
  set_time_limit(2m)
  expect gaits_at_the_limit("left").size - 1 <= 10
}

// The mouse and fingers

// On the laptop or the tablet, a pointer that's held at 540 brings the Whip's coat here.
fn is_whip_led_right(tab: BrowserTab) -> Bool { whip_column(tab) is some(520..=550) }

test "the horse follows the pointer only while it's pressed" {
  tab = mount_up()
  tab.point_at(css("canvas"), 500, 455)
  tab.pointer_down()
  tab.point_at(css("canvas"), 540, 455)
  wait(3s)
  tab.pointer_up()
  tab.point_at(css("canvas"), 300, 455)
  wait(2s)
  expect is_whip_led_right(tab)
}

test "a press of the mouse outranks a key that's held, and the key counts again on its release" {
  tab = mount_up()
  tab.key_down("down")
  wait(1s)
  expect gait_shown(tab) == "Trot"
  tab.point_at(css("canvas"), 480, 200)
  tab.pointer_down()
  wait(1s)
  expect gait_shown(tab) == "Charge"
  tab.pointer_up()
  wait(1s)
  expect gait_shown(tab) == "Trot"
}

test "a finger leads the horse from below, so as not to hide it" {
  tab = mount_up(tablet)
  tab.finger_down(css("canvas"), 480, 505)
  tab.finger_move(css("canvas"), 540, 505)
  wait(3s)
  tab.finger_up()
  wait(1s)
  expect is_whip_led_right(tab)
}

test "a finger goes on leading the horse after another has brushed the screen" {
  tab = mount_up(tablet)
  tab.finger_down(css("canvas"), 480, 505)
  tab.finger_down(css("canvas"), 900, 400, finger: 2)
  tab.finger_up(finger: 2)
  tab.finger_move(css("canvas"), 540, 505)
  wait(3s)
  expect is_whip_led_right(tab)
}

test "the horse follows the newest finger that's still down, in whatever order they're lifted" {
  set_time_limit(2m)
  tab = mount_up(tablet)
  columns = [540, 420, 480]
  var down: List<Int> = [0, 1, 2]
  for index in down {
    tab.finger_down(css("canvas"), F64(columns[index]), 505, finger: index + 1)
  }

  for _ in 0..2 {
    // Moving a finger, even the oldest, doesn't change which one leads.
    tab.finger_move(css("canvas"), F64(columns[down[0]]), 506, finger: down[0] + 1)
    tab.finger_up(finger: down.remove(each(0..down.size)) + 1)
    wait(3s)
    found = whip_column(tab) else panic("the Whip is in sight")
    expect (found - columns[down[down.size - 1]]).abs() <= 20
  }
}

test "when two fingers are spread on the trail, the newer one goes on leading the horse" {
  tab = mount_up(tablet)
  tab.finger_down(css("canvas"), 460, 505)
  tab.finger_down(css("canvas"), 490, 505, finger: 2)
  tab.finger_move(css("canvas"), 300, 505)
  tab.finger_move(css("canvas"), 540, 505, finger: 2)
  wait(3s)
  expect is_whip_led_right(tab)
}

// Pausing by a key

test "the ride stays paused while Escape is held down" {
  tab = mount_up()
  tab.key_down("escape")
  tab.key_repeat("escape")
  expect tab.is_visible("The House is grazing")
}

test "a key that's held pauses or resumes the ride once, however often it repeats" {
  set_time_limit(2m)
  tab = mount_up()
  (focused, key) =
    each((css("canvas"), "escape"), ("Mute", "escape"), ("Pause", "enter"), ("Pause", "space"))
  for repeats in 0..=2 {
    tab.focus(focused)
    for is_paused in [true, false] {
      tab.key_down(key)
      for _ in 0..repeats { tab.key_repeat(key) }
      tab.key_up(key)
      expect tab.is_visible("The House is grazing") == is_paused
    }
  }
}

// What's still down when a ride starts or goes on

test "a key that's let go during a pause doesn't stay held" {
  tab = mount_up()
  tab.key_down("left")
  tab.press("escape")
  expect tab.is_visible("The House is grazing")
  tab.key_up("left")
  tab.press("escape")
  expect not tab.is_visible("The House is grazing")
  wait(2s)
  expect is_whip_in_middle(tab)
}

test "a key whose release is never reported is dropped when the ride resumes" {
  tab = mount_up()
  tab.key_down("left")
  tab.hide()
  tab.show()
  tab.click("Ride on")
  wait(2s)
  expect is_whip_in_middle(tab)
}

fn keep_repeating(tab: BrowserTab, keys: Str, seconds: Int) {
  for _ in 0..2 * seconds {
    for key in keys.words() { tab.key_repeat(key) }
    wait(500ms)
  }
}

test "a key that's still repeating doesn't steer a bill that's ridden again, until it's pressed afresh" {
  set_time_limit(2m)
  tab = mount_up()
  wait(3s)
  with_no_key = whip_column(tab)
  expect is_whip_in_middle(tab)
  tab.key_down("right")
  keep_repeating(tab, "right", 10)
  tab.click("Pause")
  tab.click("Ride this bill again")
  keep_repeating(tab, "right", 3)
  expect whip_column(tab) == with_no_key

  tab.key_up("right")
  tab.key_down("right")
  wait(500ms)
  tab.key_up("right")
  wait(3s)
  expect whip_column(tab) is some(520..=560)
}

test "a key that's still repeating doesn't slow the horse after a pause, but a fresh press and its repeats do" {
  set_time_limit(2m)
  tab = mount_up()
  tab.key_down("down")
  keep_repeating(tab, "down", 1)
  expect gait_shown(tab) == "Trot"
  tab.click("Pause")
  tab.click(each("Ride on", "Start the day again"))
  keep_repeating(tab, "down", 1)
  expect gait_shown(tab) == "Gallop"

  tab.key_up("down")
  tab.key_down("down")
  keep_repeating(tab, "down", 1)
  expect gait_shown(tab) == "Trot"
}

fn expect_no_reins(tab: BrowserTab) {
  expect gait_shown(tab) == "Gallop" and is_whip_in_middle(tab)
}

test "whichever way a ride starts or goes on, no key counts that was down before" {
  set_time_limit(4m)
  tab = open_game(kept: saved_day(1))
  read = "Read the last Gazette (day 1)"
  clicks: List<Text> = each(
    ["Mount up"],
    [read, "Ride the next day"],
    [read, "Ride this day again"],
    ["Mount up", "Pause", "Ride on"],
    ["Mount up", "Pause", "Ride this bill again"],
    ["Mount up", "Pause", "Start the day again"],
  )

  // None of these cancels another. The first of them is held from the start, and the rest are
  // pressed in the last menu.
  keys = each("left a up w", "s down right d", "c")
  for index, button in clicks {
    for place, key in keys.words().list() {
      if index == (if place == 0 { 0 } else { clicks.size - 1 }) { tab.key_down(key) }
    }

    tab.click(button)
  }

  keep_repeating(tab, keys, 1)
  expect_no_reins(tab)
}

test "a key or a finger that stays down while Escape pauses and rides on doesn't count" {
  set_time_limit(2m)
  tab = mount_up()
  tab.key_down("c")
  tab.finger_down(css("canvas"), 300, 300)
  for _ in 0..2 { tab.press("escape") }
  tab.finger_move(css("canvas"), 320, 300)
  keep_repeating(tab, "c", 1)
  expect_no_reins(tab)
}
