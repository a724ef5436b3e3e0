import test_tabs { BrowserTab, TestColor, css, wait }
import ./helpers { Device, Patch, mount_up, whip_column }
import ./ride { Ride }
import ./vector { Vector }

with test_tabs

const aye_blue = TestColor { r: 23, g: 102, b: 181, a: 255 }
const no_red = TestColor { r: 196, g: 64, b: 31, a: 255 }

test "the trail runs between green fields, under a blue sky" {
  tab = mount_up()
  wait(500ms)
  sky = tab.color_at(css("canvas"), 5, 2)
  field = tab.color_at(css("canvas"), 160, 400)
  trail = tab.color_at(css("canvas"), 520, 200)
  expect sky.b > sky.r and field.g > field.r and trail.r > trail.g
}

test "each member's badge is drawn over their place, in the color of their opinion" {
  tab = mount_up()
  tab.click("Pause")
  wait(1s)
  camera = Camera { width: 960.0, height: 640.0, house_y: 0.0 }
  for rider in Ride(1).riders {
    // This is between a badge's top edge and its arrows.
    spot = camera.spot(rider.place, up: 3.11)
    color = tab.color_at(css("canvas"), spot.x, spot.y)
    is_aye = rider.stance.opinion.side == :aye
    expect (color.b > color.r) == is_aye and (spot.x < 480.0) == is_aye
  }
}

// The dawn light darkens each color a little.
fn column_has(tab: BrowserTab, x: F64, color: TestColor) -> Bool {
  column = List.filled_by(30, row => tab.color_at(css("canvas"), x, F64(100 + 4 * row)))
  column.any(it => (it.r - color.r).abs() + (it.g - color.g).abs() + (it.b - color.b).abs() < 12)
}

test "the rock's signpost has Aye on the left, and No on the right" {
  set_time_limit(2m)
  tab = mount_up()
  wait(22s)
  expect column_has(tab, 460.0, aye_blue) and not column_has(tab, 460.0, no_red)
  expect column_has(tab, 500.0, no_red) and not column_has(tab, 500.0, aye_blue)
}

test "a horse that drops back along the fence stays in a tall window" {
  tab = mount_up(Device { width: 900, height: 1000 })
  tab.key_down("left")
  wait(9s)
  lower_left = Patch { left: 0, right: 100, top: 730, bottom: 830, step: (10, 10) }
  expect whip_column(tab, patch: lower_left) is not none
}

// Whether the guide has a dot between these headings, on the circle of a gallop from this place.
// A dot is much less blue than the trail, or than a pebble.
fn has_guide_dot(tab: BrowserTab, start: Vector, direction: F64, from: F64, to: F64) -> Bool {
  camera = Camera { width: 1920.0, height: 1280.0, house_y: 0.0 }
  for step in 0..=20 {
    heading = from + (to - from) * F64(step) / 20.0
    turn = Vector { x: direction * (1.0 - heading.cos()), y: heading.sin() } * 8.0
    spot = camera.spot(start + turn)
    color = tab.color_at(css("canvas"), spot.x, spot.y)
    if color.b < 100 and color.r > color.g > color.b + 40 { return true }
  }

  false
}

test "the dots of the guide are drawn out to 40°, and no further" {
  tab = mount_up(Device { width: 1920, height: 1280 })
  tab.click("Pause")
  wait(1s)
  for direction in [-1.0, 1.0] {
    expect has_guide_dot(tab, Ride(1).horse.place, direction, 0.62, 0.7)
    expect not has_guide_dot(tab, Ride(1).horse.place, direction, 0.73, 0.9)
  }
}
