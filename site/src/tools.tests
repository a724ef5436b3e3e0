// Mute and Pause, as a finger uses them.
import test_tabs { BrowserTab, css, wait }
import ./helpers { mount_up_by_touch }

with test_tabs

const paused = "The House is grazing"

// This touches whatever is at that point of the window.
fn tap_at(tab: BrowserTab, x: F64, y: F64) {
  top_layer = css(if tab.is_visible(paused) { ".recess" } else { ".stage" })
  box = tab.bounding_box(top_layer)
  tab.finger_down(top_layer, x - box.x, y - box.y)
  tab.finger_up()
}

test "two taps on Pause keep the ride and the second chance, and the day can still be started again" {
  set_time_limit(3m)
  tab = mount_up_by_touch(320, 568)
  wait(110s)
  expect tab.texts(css(".in-force b")) == ["Fog", "Boundary"]
  for height in [568, 320] {
    tab.resize(320, height)

    // Pause reaches from 262 to 306 across, and from 58 to 14 above the foot. Its corners are
    // round.
    for (x, above_foot) in [(275, 51), (284, 36), (264, 56), (304, 56), (264, 16), (304, 16)] {
      tap_at(tab, F64(x), F64(height - above_foot))
      wait(500ms)
      expect tab.is_visible(paused) and tab.is_enabled("Ride this bill again")
      tap_at(tab, F64(x), F64(height - above_foot))
      if tab.is_visible(paused) { tab.tap("Ride on") }
      wait(500ms)
      expect tab.is_visible("Bill 5 of 7")
    }
  }

  tab.tap("Pause")
  expect tab.is_enabled("Ride this bill again")
  tab.tap("Start the day again")
  expect tab.is_visible("Bill 1 of 7")
}
