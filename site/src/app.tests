import test_tabs { css, open_blank_tab, wait }

test "a thump makes a heap leap" with test_tabs {
  tab = open_blank_tab()
  tab.add_gpu()
  tab.resize(400, 300)
  tab.visit("/")
  wait(50ms)
  before = tab.color_at(css("canvas"), 150.0, 135.0)
  expect before.g > before.r  // This is the wallpaper.
  tab.point_at(css("canvas"), 150.0, 150.0)
  tab.pointer_down()
  tab.set_gpu_drawing(false)
  wait(600ms)
  tab.set_gpu_drawing(true)
  wait(34ms)
  after = tab.color_at(css("canvas"), 150.0, 135.0)
  expect after.r > after.g
}
