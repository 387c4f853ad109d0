import test_tabs { css, open_tab, wait }

test "the moon is ahead at the start" with test_tabs {
  tab = open_tab("/")
  wait(50ms)
  moon = tab.color_at(css("canvas"), 666.0, 150.0)
  expect moon.r > 200 and moon.g > 180
}
