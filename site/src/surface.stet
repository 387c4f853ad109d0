// Keeps a canvas's pixels in step with its size on the page.
import browser

import ./paint/brush { Pen }
import ./rules/vector { Vector }

// Returns the canvas's size in its own pixels, which are the screen's unless that's too many.
pub fn fit(pen: Pen, max_pixels: F64 = most_pixels) -> Vector {
  canvas = pen.canvas
  shown = Vector { x: F64(max(canvas.client_width, 1)), y: F64(max(canvas.client_height, 1)) }
  size = shown * min(window.device_pixel_ratio, (max_pixels / (shown.x * shown.y)).sqrt())
  (width, height) = (size.x.to_int_clamped(1, 8192), size.y.to_int_clamped(1, 8192))
  if canvas.width != width or canvas.height != height {
    canvas.width = width
    canvas.height = height
  }

  Vector { x: F64(width), y: F64(height) }
}

// These are in seconds.
const slow_frame = 0.04
const quick_frame = 0.02

const most_pixels = 2.4e6
const fewest_pixels = 350_000.0

// How many pixels this device can paint smoothly. It shrinks soon if most frames are slow, and
// grows back only after a long run of quick ones, so that it doesn't flicker between sizes.
pub data Budget { pixels: F64 = most_pixels, slow_frames: Int = 0, quick_run: Int = 0 }

pub fn Budget.note_frame(edit self, seconds: F64) {
  @slow_frames = if seconds > slow_frame { @slow_frames + 1 } else { max(@slow_frames - 1, 0) }
  @quick_run = if seconds < quick_frame { @quick_run + 1 } else { 0 }
  if @slow_frames == 10 { self = Budget { pixels: max(@pixels * 0.7, fewest_pixels) } }
  if @quick_run == 180 { self = Budget { pixels: min(@pixels / 0.7, most_pixels) } }
}
