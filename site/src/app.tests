import test_tabs { css, open_tab, wait }

test "the trail runs between green fields, under a blue sky" with test_tabs {
  tab = open_tab("/")
  tab.resize(1280, 800)
  wait(100ms)
  canvas = css("canvas")
  (sky, field, trail) =
    (tab.color_at(canvas, 5, 2), tab.color_at(canvas, 225, 500), tab.color_at(canvas, 700, 300))
  expect sky.b > sky.r and field.g > field.r and trail.r > trail.g
}
