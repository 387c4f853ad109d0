import test_tabs

import ./rules/geometry { Point }
import ./visits { enter_maze }

test "facing south, a hedge to the east is heard on the left, and a far one is quieter" {
  listener = Pose { at: Point { x: 20_000, y: 20_000 }, heading: pi }
  (near_volume, near_pan) = heard_from(listener, Vector { x: 3.0, y: 2.0 })
  (far_volume, far_pan) = heard_from(listener, Vector { x: 0.0, y: 2.0 })
  expect near_pan.is_near(-1.0, 1e-9) and far_pan.is_near(1.0, 1e-9)
  expect (near_volume, far_volume) == (0.5, 0.2)
}

test "turning the sound off lasts through a reload" with test_tabs {
  tab = enter_maze()
  expect tab.attribute("Sound", "aria-pressed") == "true"
  tab.press("m")
  tab.reload()
  tab.click("Enter the maze")
  expect tab.attribute("Sound", "aria-pressed") == "false"
  tab.click("Sound")
  expect tab.attribute("Sound", "aria-pressed") == "true"
}
