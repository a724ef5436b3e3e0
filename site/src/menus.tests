import json
import test_tabs { BoundingBox, BrowserTab, css, open_blank_tab, wait }
import ./helpers { record_of_day }

with test_tabs

const title_card = ".title-card"
const pause = ".recess"

// A page that's opened in a window of this size, with a Gazette kept.
data Visit { tab: BrowserTab, window: BoundingBox }

fn visit(width: Int, height: Int, day: Int = 1, is_touch: Bool = false) -> Visit {
  tab = open_blank_tab()
  if is_touch { tab.add_touch_screen() }
  tab.set_reduced_motion(true)
  tab.resize(width, height)
  tab.visit("/")
  tab.store(:local, "gazette", json.encode(record_of_day(day)))
  tab.visit("/?day={day}")
  tab.set_frame_rate(4)
  Visit { tab, window: BoundingBox { x: 0.0, y: 0.0, width: F64(width), height: F64(height) } }
}

fn Visit.pause(self) {
  @tab.click("Mount up")
  @tab.click("Pause")
  wait(1s)
}

// Boxes are laid out in fractions of a pixel, and scrolled by whole ones.
fn encloses(outer: BoundingBox, inner: BoundingBox) -> Bool {
  inner.x > outer.x - 1.0
    and inner.y > outer.y - 1.0
    and inner.x + inner.width < outer.x + outer.width + 1.0
    and inner.y + inner.height < outer.y + outer.height + 1.0
}

// The whole of the part shows, and isn't cut off by the window or by any box that it's in.
fn Visit.has_in_sight(self, menu: Str, part: Str) -> Bool {
  [box] = @tab.bounding_boxes(css("{menu} {part}")) else return false
  frames = @tab.bounding_boxes(css("{menu}, {menu} :has({part})"))
  encloses(@window, box) and frames.all(frame => encloses(frame, box))
}

test "on a phone that's held sideways, the title card's last line isn't cut off" {
  expect visit(667, 320).has_in_sight(title_card, ".caption")
}

test "on a phone that's held sideways, the pause opens at its heading" {
  page = visit(667, 320)
  page.pause()
  expect page.has_in_sight(pause, "h2")
}

test "on a phone that's held upright, the title card has the advice on friends and on arrows" {
  page = visit(390, 800)
  expect page.tab.is_visible("Friends follow friends,")
  expect page.tab.is_visible("Arrows show opinions.")
}
