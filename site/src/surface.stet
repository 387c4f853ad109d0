// Keeps a canvas's pixels in step with its size on the page.
import browser

import ./paint/brush { Pen }
import ./rules/vector { Vector }

// Returns the canvas's size in its own pixels, which are the screen's unless that's too many.
pub fn fit(pen: Pen, max_pixels: F64 = 4e6) -> Vector {
  canvas = pen.canvas
  shown = Vector { x: F64(max(canvas.client_width, 1)), y: F64(max(canvas.client_height, 1)) }
  size = shown * min(window.device_pixel_ratio, (max_pixels / (shown.x * shown.y)).sqrt())
  (width, height) = (size.x.to_int_clamped(1, 8192), size.y.to_int_clamped(1, 8192))
  if canvas.width != width or canvas.height != height {
    canvas.width = width
    canvas.height = height
  }

  Vector { x: F64(width), y: F64(height) }
}

const slow_frame = 0.04
const fewest_pixels = 350_000.0

// How many pixels this device can paint smoothly. It shrinks for as long as most frames are slow.
pub data Budget { pixels: F64 = 2.4e6, slow_frames: Int = 0 }

pub fn Budget.note_frame(edit self, seconds: F64) {
  @slow_frames = if seconds > slow_frame { @slow_frames + 1 } else { max(@slow_frames - 1, 0) }
  if @slow_frames < 10 { return }
  @slow_frames = 0
  @pixels = max(@pixels * 0.7, fewest_pixels)
}

test "a stall now and then costs no sharpness, but a slow device gets fewer pixels" {
  var budget = Budget {}
  for frame in 0..600 {
    budget.note_frame(if frame % 10 == 0 { 0.5 } else { 0.016 })
  }

  expect budget.pixels == Budget {}.pixels
  for _ in 0..600 { budget.note_frame(0.06) }
  expect budget.pixels == fewest_pixels
}
