// Mute and Pause, mostly as a finger uses them.
import test_tabs { BrowserTab, css, wait }
import ./helpers { Device, Patch, gait_shown, mount_up, phone, whip_column }

with test_tabs

const paused = "The House is grazing"

// This touches whatever is at that point of the window.
fn tap_at(tab: BrowserTab, x: F64, y: F64) {
  top_layer = css(if tab.is_visible(paused) { ".pause-dialog" } else { ".stage" })
  box = tab.bounding_box(top_layer)
  tab.finger_down(top_layer, x - box.x, y - box.y)
  tab.finger_up()
}

test "two taps on Pause keep the ride and the second chance, and the day can still be started again" {
  set_time_limit(3m)
  tab = mount_up(Device { ..phone, width: 320, height: 568 })
  wait(110s)
  expect tab.texts(css(".in-force b")) == ["Fog", "Boundary"]
  for height in [568, 320] {
    tab.resize(320, height)

    // Pause reaches from 262 to 306 across, and from 58 to 14 above the foot. Its corners are
    // round.
    for (x, above_foot) in [(275, 51), (284, 36), (264, 56), (304, 56), (264, 16), (304, 16)] {
      tap_at(tab, F64(x), F64(height - above_foot))
      wait(500ms)
      expect tab.is_visible(paused) and tab.is_enabled("Ride this bill again")
      tap_at(tab, F64(x), F64(height - above_foot))
      if tab.is_visible(paused) { tab.tap("Ride on") }
      wait(500ms)
      expect tab.is_visible("Bill 5 of 7")
    }
  }

  tab.tap("Pause")
  expect tab.is_enabled("Ride this bill again")
  tab.tap("Start the day again")
  expect tab.is_visible("Bill 1 of 7")
}

// This is beside the House, in the left third of the phone.
const left_third = Patch { left: 30, right: 130, top: 420, bottom: 470, step: (4, 4) }

fn tap_with_other_finger(tab: BrowserTab, button: Str) {
  tab.finger_down(button, 22, 22, finger: 2)
  tab.finger_up(finger: 2)
}

test "Mute and Pause answer one finger while another leads the horse" {
  set_time_limit(2m)
  tab = mount_up(phone)
  expect whip_column(tab, patch: left_third) is none
  tab.finger_down(css("canvas"), 80, 505)
  tap_with_other_finger(tab, "Mute")
  expect tab.is_visible("Unmute")
  wait(6s)
  expect whip_column(tab, patch: left_third) is not none
  tap_with_other_finger(tab, "Unmute")
  expect tab.is_visible("Mute")
  tap_with_other_finger(tab, "Pause")
  tab.finger_up()
  wait(1s)
  expect tab.is_visible(paused)
}

// The other finger lands and lifts before the tap (0), during it (1) or after it (2).
test "a tap acts once and doesn't lead the horse, whenever another finger comes and goes" {
  set_time_limit(4m)
  tab = mount_up(phone)
  (lands, lifts) = each((0, 0), (0, 1), (0, 2), (1, 1), (1, 2))
  for (button, outcome) in [("Mute", "Unmute"), ("Unmute", "Mute"), ("Pause", paused)] {
    for moment in 0..=2 {
      if moment == lands { tab.finger_down(css("canvas"), 195, 559) }
      if moment == lifts { tab.finger_up() }
      if moment == 0 { tab.finger_down(button, 22, 22, finger: 2) }
      if moment == 1 {
        // The other finger keeps the horse where it is, but one on a button would ask for a trot.
        wait(1s)
        expect gait_shown(tab) == "Gallop"
        tab.finger_up(finger: 2)
      }
    }

    wait(1s)
    expect tab.is_visible(outcome)
  }
}

test "a finger that slides off a button doesn't press it, but one that only rolls a little does" {
  set_time_limit(2m)
  tab = mount_up(phone)
  if each(false, true) { tab.finger_down(css("canvas"), 195, 505) }
  for (y, outcome) in [(-60.0, "Mute"), (-2.0, "Unmute")] {
    tab.finger_down("Mute", 22, 4, finger: 2)
    tab.finger_move("Mute", 22, y, finger: 2)
    tab.finger_up(finger: 2)
    expect tab.is_visible(outcome)
  }
}

test "with a finger on each of Mute and Pause, both act" {
  tab = mount_up(phone)
  tab.finger_down("Pause", 22, 22)
  tap_with_other_finger(tab, "Mute")
  tab.finger_up()
  expect tab.is_visible(paused)
  tab.tap("Ride on")
  expect tab.is_visible("Unmute")
}

test "one press of Mute changes it once, by any means, even after a tap with two fingers down" {
  set_time_limit(2m)
  tab = mount_up(phone)
  tab.finger_down(css("canvas"), 195, 505)
  tap_with_other_finger(tab, "Mute")
  tab.finger_up()
  tab.tap("Unmute")
  tab.click("Mute")
  tab.press_in("Unmute", "enter")
  tab.press_in("Mute", "space")
  expect tab.is_visible("Unmute")
}

test "a quick double tap on Pause leaves the ride paused" {
  tab = mount_up(phone)
  for _ in 0..2 { tap_at(tab, 354, 724) }
  expect tab.is_visible(paused)
}

test "muting outlasts a reload" {
  tab = mount_up()
  tab.click("Mute")
  tab.reload()
  tab.click("Mount up")
  tab.click("Unmute")
  expect tab.is_visible("Mute")
}
