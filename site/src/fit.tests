// Checks of how the page fits its window.
import test_tabs { BoundingBox, BrowserTab, css }

const game_parts = css(".hud .glass, .looking-glass, .toast")
const replay_parts = css(".replay :is(canvas, h1, dt, input, button, li)")

pub fn window_box(width: Int, height: Int) -> BoundingBox {
  BoundingBox { x: 0.0, y: 0.0, width: F64(width), height: F64(height) }
}

pub fn is_within(inner: BoundingBox, outer: BoundingBox) -> Bool {
  is_within_sideways(inner, outer)
    and inner.y >= outer.y
    and inner.y + inner.height <= outer.y + outer.height
}

pub fn is_within_sideways(inner: BoundingBox, outer: BoundingBox) -> Bool {
  inner.x >= outer.x and inner.x + inner.width <= outer.x + outer.width
}

// Each of these gives the window a size, and expects every part to be in it and overlap no other.
pub fn expect_the_game_to_fit(tab: BrowserTab, width: Int, height: Int) {
  expect_to_fit(tab, game_parts, width, height, is_within)
}

// The replay may scroll down, but not sideways.
pub fn expect_the_replay_to_fit(tab: BrowserTab, width: Int, height: Int) {
  expect_to_fit(tab, replay_parts, width, height, is_within_sideways)
}

fn expect_to_fit(
  tab: BrowserTab,
  parts: Str,
  width: Int,
  height: Int,
  is_inside: fn(BoundingBox, BoundingBox) -> Bool,
) {
  tab.resize(width, height)
  boxes = tab.bounding_boxes(parts)
  expect not boxes.is_empty()
  for box in boxes {
    // The size is on both sides so that a failure names it.
    expect (width, height, is_inside(box, window_box(width, height))) == (width, height, true)
    expect (width, height, boxes.filter(other => other.overlaps(box))) == (width, height, [box])
  }
}
