import test_tabs { BoundingBox, css, role }

import ./fit { is_within, window_box }
import ./pilot { Pilot }

with test_tabs

test "on a small phone, the pause dialog opens on its heading and buttons, and scrolls to each tip" {
  set_time_limit(120s)
  (width, height) = each((320, 568), (568, 320))
  tab = Pilot(21, is_haunted: true, has_touch: true).tab
  tab.resize(width, height)
  tab.tap("Pause")
  dialog = tab.bounding_box(role(:dialog))
  expect is_within(dialog, window_box(width, height))
  expect is_within(tab.bounding_box(role(:heading, "The corn is waiting")), dialog)
  expect is_within(tab.bounding_box("Keep walking"), dialog)

  // A tip has been read once it has shown whole, above the buttons.
  var read = Set<Int>()
  for _ in 0..40 {
    above_buttons = BoundingBox {
      ..dialog,
      height: tab.bounding_box(css("dialog footer")).y - dialog.y,
    }

    for at, tip in tab.bounding_boxes(css("dialog li")) {
      if is_within(tip, above_buttons) { read.add(at) }
    }

    tab.scroll_by(role(:dialog), 0.0, 20.0)
  }

  expect read.size == 6
}
