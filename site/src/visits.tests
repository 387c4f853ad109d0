// Helpers for the page tests.
import test_tabs { BrowserTab, TestColor, css, open_blank_tab, wait }

import ./paint/chart
import ./presses { Press, press_button }
import ./rules/vector { Vector }

pub const picture = css(".first-person")
pub const glass = css(".looking-glass canvas")

pub fn open_title(
  maze: Int,
  width: Int = 720,
  height: Int = 480,
  frame_rate: Int = 20,
  best_times: Str? = none,
  has_touch: Bool = false,
) -> BrowserTab {
  tab = open_blank_tab()
  if has_touch { tab.add_touch_screen() }
  tab.resize(width, height)
  tab.set_frame_rate(frame_rate)
  tab.store(:local, "best-times", best_times)
  tab.visit("/?maze={maze}")
  tab
}

// Plays two frames of maze 3. From its gate, the way runs one cell north to a hedge, and then turns
// west. For another maze, or to keep a model in step, use a `Pilot`.
pub fn enter_maze(has_touch: Bool = false) -> BrowserTab {
  tab = open_title(3, has_touch: has_touch)
  tab.click("Enter the maze")
  wait(100ms)
  tab
}

pub fn give_up(tab: BrowserTab, by: Press = :mouse) {
  press_button(tab, by, "Pause")
  press_button(tab, by, "Give up and see the replay")
}

pub fn hold(tab: BrowserTab, key: Str, time: Duration) {
  tab.key_down(key)
  wait(time)
  tab.key_up(key)
  wait(300ms)
}

// The color of a place on an overhead picture of a field that's `width` cells across.
pub fn color_on(tab: BrowserTab, canvas: Str, width: Int, place: Vector) -> TestColor {
  scale = tab.bounding_box(canvas).width / (F64(width) + 2.0 * chart.margin)
  tab.color_at(canvas, (place.x + chart.margin) * scale, (place.y + chart.margin) * scale)
}
