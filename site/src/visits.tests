// Helpers for the page tests.
import test_tabs { BrowserTab, TestColor, css, open_blank_tab, wait }

import ./paint/chart
import ./rules/vector { Vector }

pub const picture = css(".first-person")
pub const glass = css(".looking-glass canvas")

// Starts on maze 3. From its gate, the way runs one cell north to a hedge, and then turns west.
pub fn enter_maze(has_touch: Bool = false) -> BrowserTab {
  tab = open_blank_tab()
  if has_touch { tab.add_touch_screen() }
  tab.resize(720, 480)
  tab.set_frame_rate(20)
  tab.visit("/?maze=3")
  tab.click("Enter the maze")
  wait(100ms)
  tab
}

pub fn hold(tab: BrowserTab, key: Str, time: Duration) {
  tab.key_down(key)
  wait(time)
  tab.key_up(key)
  wait(300ms)
}

// The color of a place on an overhead picture of a field that's `width` cells across.
pub fn color_on(tab: BrowserTab, canvas: Str, width: Int, place: Vector) -> TestColor {
  scale = tab.bounding_box(canvas).width / (F64(width) + 2.0 * chart.margin)
  tab.color_at(canvas, (place.x + chart.margin) * scale, (place.y + chart.margin) * scale)
}
