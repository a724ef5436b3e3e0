// Mute and Pause, as a finger uses them.
import test_tabs { BrowserTab, css, wait }
import ./helpers { is_whip_yellow, mount_up_by_touch }

with test_tabs

const paused = "The House is grazing"

// This touches whatever is at that point of the window.
fn tap_at(tab: BrowserTab, x: F64, y: F64) {
  top_layer = css(if tab.is_visible(paused) { ".recess" } else { ".stage" })
  box = tab.bounding_box(top_layer)
  tab.finger_down(top_layer, x - box.x, y - box.y)
  tab.finger_up()
}

test "two taps on Pause keep the ride and the second chance, and the day can still be started again" {
  set_time_limit(3m)
  tab = mount_up_by_touch(320, 568)
  wait(110s)
  expect tab.texts(css(".in-force b")) == ["Fog", "Boundary"]
  for height in [568, 320] {
    tab.resize(320, height)

    // Pause reaches from 262 to 306 across, and from 58 to 14 above the foot. Its corners are
    // round.
    for (x, above_foot) in [(275, 51), (284, 36), (264, 56), (304, 56), (264, 16), (304, 16)] {
      tap_at(tab, F64(x), F64(height - above_foot))
      wait(500ms)
      expect tab.is_visible(paused) and tab.is_enabled("Ride this bill again")
      tap_at(tab, F64(x), F64(height - above_foot))
      if tab.is_visible(paused) { tab.tap("Ride on") }
      wait(500ms)
      expect tab.is_visible("Bill 5 of 7")
    }
  }

  tab.tap("Pause")
  expect tab.is_enabled("Ride this bill again")
  tab.tap("Start the day again")
  expect tab.is_visible("Bill 1 of 7")
}

// Whether the Whip's coat is beside the House in the left third of a phone of 390 by 760.
fn is_whip_on_left(tab: BrowserTab) -> Bool {
  for x in 30..130 by 4 {
    for y in 420..470 by 4 {
      if is_whip_yellow(tab.color_at(css("canvas"), F64(x), F64(y))) { return true }
    }
  }

  false
}

fn tap_with_other_finger(tab: BrowserTab, button: Str) {
  tab.finger_down(button, 22, 22, finger: 2)
  tab.finger_up(finger: 2)
}

test "Mute and Pause answer one finger while another leads the horse" {
  set_time_limit(2m)
  tab = mount_up_by_touch(390, 760)
  expect not is_whip_on_left(tab)
  tab.finger_down(css("canvas"), 80, 505)
  tap_with_other_finger(tab, "Mute")
  expect tab.is_visible("Unmute")
  wait(6s)
  expect is_whip_on_left(tab)
  tap_with_other_finger(tab, "Unmute")
  expect tab.is_visible("Mute")
  tap_with_other_finger(tab, "Pause")
  tab.finger_up()
  wait(1s)
  expect tab.is_visible(paused)
}
