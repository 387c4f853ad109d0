import test_tabs { BrowserTab, css, wait }

import ./pilot { Pilot, enter_haunted, enter_patch }
import ./remarks { Remark }
import ./rules/autopilot
import ./rules/game { Game, Steering }

with test_tabs

fn expect_a_clear_caption(tab: BrowserTab, width: Int, height: Int) {
  tab.resize(width, height)
  caption = tab.bounding_box(css(".toast"))
  expect caption.x >= 0.0 and caption.x + caption.width <= F64(width)
  expect caption.y >= 0.0 and caption.y + caption.height <= F64(height)

  // Its list would cut off whatever didn't fit.
  expect caption.height <= tab.bounding_box(css(".toasts")).height
  expect not tab.overflows_horizontally(css(".toasts, .toast"))

  covered = tab.bounding_boxes(css(".hud .glass")).filter(box => box.overlaps(caption))
  expect (width, height, covered) == (width, height, [])
}

test "in a small window, neither a short caption nor the longest covers anything" {
  set_time_limit(5m)
  sizes = [(667, 375), (568, 320), (320, 568)]
  tab = enter_patch(13)
  tab.press("f")
  expect tab.texts(css(".toast")) == ["There’s no scarecrow within reach."]
  for (width, height) in sizes { expect_a_clear_caption(tab, width, height) }

  var player = Pilot { tab, model: Game(5, 13) }
  while not tab.is_visible("That way used to be open. Walk backward to keep a path in sight.") {
    expect not player.model.is_won
    _ = player.play_frame(autopilot.steer(player.model))
  }

  for (width, height) in sizes { expect_a_clear_caption(tab, width, height) }
}

// The corners of each layout's range, where it has the least room or the largest map.
const windows = [
  (320, 568), (640, 441), (640, 700),    // Narrow
  (568, 320), (640, 440),                // Narrow and low
  (641, 320), (720, 440), (1_001, 320),  // Low
  (641, 441), (1_000, 441),              // Middling
  (1_001, 441), (1_001, 1_040),          // Wide
]

// Returns the caption's text.
fn try_every_window(tab: BrowserTab) -> Text {
  for (width, height) in windows { expect_a_clear_caption(tab, width, height) }

  // A small picture is quicker to play in.
  tab.resize(320, 320)
  tab.texts(css(".toast"))[0]
}

fn try_every_caption(has_touch: Bool) {
  tab = enter_patch(7, has_touch: has_touch)
  var player = Pilot { tab, model: Game(5, 7) }, tried = Set.of([try_every_window(tab)])

  // She backs into the gate, and on her way round this maze then hears all but the frost's remark.
  while tried.size < Remark.all.count(it => not it.text.contains("Husk")) - 1 {
    expect not player.model.is_won
    is_starting = player.model.seconds < 0.15
    _ = player.play_frame(
      if is_starting { Steering { walk: -1.0 } } else { autopilot.steer(player.model) }
    )
    if tab.texts(css(".toast")).any(text => not tried.has(text)) {
      tried.add(try_every_window(tab))
    }
  }

  for key in ["f", "space", "space", "space"] {
    tab.press(key)
    tried.add(try_every_window(tab))
  }

  // In this haunted maze she hears all the rest before she's caught.
  tab.close()
  player = enter_haunted(211, has_touch: has_touch)
  while tried.size < Remark.all.size + 2 {
    expect not player.model.is_over()
    _ = player.play_frame(autopilot.steer(player.model))
    if player.tab.texts(css(".toast")).any(text => not tried.has(text)) {
      tried.add(try_every_window(player.tab))
    }
  }

  expect Remark.all.all(remark => tried.has(remark.text)) and tried.size == Remark.all.size + 2
}

test "with a mouse, every caption shows whole and covers nothing, in any window" {
  set_time_limit(10m)
  try_every_caption(has_touch: false)
}

test "by touch, every caption shows whole and covers nothing, in any window" {
  set_time_limit(10m)
  try_every_caption(has_touch: true)
}
