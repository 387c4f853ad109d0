import test_tabs { BrowserTab, TestColor, wait }

import ../visits { enter_maze, hold, picture }

with test_tabs

fn walk_up_to_the_gate() -> BrowserTab {
  tab = enter_maze()
  tab.press("t")
  wait(500ms)
  hold(tab, "up", 300ms)
  tab
}

fn pixels_from(tab: BrowserTab, x: Int, y: Int, count: Int, step: Int = 1) -> List<TestColor> {
  List.filled_by(count, at => tab.color_at(picture, F64(x + at * step), F64(y)))
}

test "close up, the gate is dim painted wood, with grain, shade and iron hinges" {
  set_time_limit(120s)
  tab = walk_up_to_the_gate()
  expect pixels_from(tab, 80, 380, 28, step: 20).all(pixel => pixel.r < 125)

  // These cross a plank near the middle, and one near a post.
  lit = pixels_from(tab, 370, 340, 40).map(pixel => pixel.r)
  shaded = pixels_from(tab, 605, 340, 40).map(pixel => pixel.r)
  expect Set.of(lit).size > 8
  expect lit.sum() * 2 > shaded.sum() * 3

  (hinge, rail) = (tab.color_at(picture, 120.0, 159.0), tab.color_at(picture, 300.0, 159.0))
  expect hinge.g < 30 and rail.g > 60
}
