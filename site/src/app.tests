import test_tabs { css, open_tab, wait }

test "the garden is painted, with sky above grass" with test_tabs {
  tab = open_tab("/")
  wait(100ms)
  box = tab.bounding_box(css("canvas"))
  sky = tab.color_at(css("canvas"), 5.0, 2.0)
  grass = tab.color_at(css("canvas"), 2.0, box.height * 0.75)
  expect sky.b > sky.r and grass.g > grass.r and grass.g > grass.b
}
