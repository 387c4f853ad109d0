import test_tabs { TestColor, wait }

import ./visits { enter_maze, hold, picture }

with test_tabs

fn is_barn_red(pixel: TestColor) -> Bool { 60 < pixel.r < 120 and pixel.r > 2 * pixel.g }

test "the moon is ahead at the start, and the red gate is behind" {
  tab = enter_maze()
  moon = tab.color_at(picture, 375.0, 100.0)
  expect moon.r > 220 and moon.g > 180
  expect not is_barn_red(tab.color_at(picture, 375.0, 340.0))

  hold(tab, "left", 1300ms)
  expect is_barn_red(tab.color_at(picture, 375.0, 340.0))
}

test "the picture follows the window's size" {
  tab = enter_maze()
  tab.resize(390, 700)
  wait(100ms)
  expect tab.attribute(picture, "width") == "390" and tab.attribute(picture, "height") == "700"
}

test "the gap ahead shows bare earth, and the hedges beyond it hide the pink horizon" {
  tab = enter_maze()
  earth = tab.color_at(picture, 400.0, 400.0)
  expect earth.r > earth.g > earth.b and earth.r > 70
  for x in 240..=480 by 20 { expect tab.color_at(picture, F64(x), 250.0).b < 100 }
}
