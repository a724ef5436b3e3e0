import test_tabs { css, wait }
import ./helpers { is_whip_in_middle, mount_up, open_game, whip_column }

with test_tabs

test "the trail runs between green fields, under a blue sky" {
  tab = mount_up()
  wait(500ms)
  sky = tab.color_at(css("canvas"), 5, 2)
  field = tab.color_at(css("canvas"), 160, 400)
  trail = tab.color_at(css("canvas"), 520, 200)
  expect sky.b > sky.r and field.g > field.r and trail.r > trail.g
}

test "a key steers the horse for as long as it's held" {
  tab = mount_up()
  wait(500ms)
  expect is_whip_in_middle(tab)
  key = each("left", "a")
  tab.key_down(key)
  wait(500ms)
  tab.key_up(key)
  wait(3s)
  expect whip_column(tab) is some(390..=430)
}

test "the horse follows the pointer only while it's pressed" {
  tab = mount_up()
  tab.point_at(css("canvas"), 500, 455)
  tab.pointer_down()
  tab.point_at(css("canvas"), 540, 455)
  wait(3s)
  tab.pointer_up()
  tab.point_at(css("canvas"), 300, 455)
  wait(2s)
  expect whip_column(tab) is some(520..=550)
}

test "a key that's let go during a pause doesn't stay held" {
  tab = mount_up()
  tab.key_down("left")
  tab.press("escape")
  expect tab.is_visible("The House is grazing")
  tab.key_up("left")
  tab.press("escape")
  expect not tab.is_visible("The House is grazing")
  wait(2s)
  expect is_whip_in_middle(tab)
}

test "a key whose release is never reported is dropped when the ride resumes" {
  tab = mount_up()
  tab.key_down("left")
  tab.hide()
  tab.show()
  tab.click("Ride on")
  wait(2s)
  expect is_whip_in_middle(tab)
}

test "the ride stays paused while Escape is held down" {
  tab = mount_up()
  tab.key_down("escape")
  tab.key_repeat("escape")
  expect tab.is_visible("The House is grazing")
}

test "a key that's held pauses or resumes the ride once, however often it repeats" {
  set_time_limit(2m)
  tab = mount_up()
  (focused, key) =
    each((css("canvas"), "escape"), ("Mute", "escape"), ("Pause", "enter"), ("Pause", "space"))
  for repeats in 0..=2 {
    tab.focus(focused)
    for is_paused in [true, false] {
      tab.key_down(key)
      for _ in 0..repeats { tab.key_repeat(key) }
      tab.key_up(key)
      expect tab.is_visible("The House is grazing") == is_paused
    }
  }
}

test "leaving the tab pauses a ride, but not the title" {
  tab = open_game()
  tab.hide()
  tab.show()
  tab.click("Mount up")
  tab.hide()
  tab.show()
  expect tab.is_visible("The House is grazing")
}

test "muting outlasts a reload" {
  tab = mount_up()
  tab.click("Mute")
  tab.reload()
  tab.click("Mount up")
  tab.click("Unmute")
  expect tab.is_visible("Mute")
}

test "the page survives being clicked at random" {
  set_time_limit(2m)
  tab = open_game()
  expect tab.run_random_steps(30) succeeds
}
