import test_tabs { BrowserTab, css, wait }

import ./pilot { Pilot, enter_patch }
import ./rules/autopilot
import ./rules/game { Game }

with test_tabs

fn expect_a_clear_caption(tab: BrowserTab, width: Int, height: Int) {
  tab.resize(width, height)
  caption = tab.bounding_box(css(".toast"))
  expect caption.x >= 0.0 and caption.x + caption.width <= F64(width)
  expect caption.y >= 0.0 and caption.y + caption.height <= F64(height)

  // Its list would cut off whatever didn't fit.
  expect caption.height <= tab.bounding_box(css(".toasts")).height
  expect not tab.overflows_horizontally(css(".toasts, .toast"))

  covered = tab.bounding_boxes(css(".hud .glass")).filter(box => box.overlaps(caption))
  expect (width, height, covered) == (width, height, [])
}

test "in a small window, neither a short caption nor the longest covers anything" {
  set_time_limit(5m)
  sizes = [(667, 375), (568, 320), (320, 568)]
  tab = enter_patch(13)
  tab.press("f")
  expect tab.texts(css(".toast")) == ["There’s no scarecrow within reach."]
  for (width, height) in sizes { expect_a_clear_caption(tab, width, height) }

  var player = Pilot { tab, model: Game(5, 13) }
  while not tab.is_visible("That way used to be open. Walk backward to keep a path in sight.") {
    expect not player.model.is_won
    _ = player.play_frame(autopilot.steer(player.model))
  }

  for (width, height) in sizes { expect_a_clear_caption(tab, width, height) }
}
