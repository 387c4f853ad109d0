// A Husk from above, on the map and in the replay: a dark face in a whorl of leaves.
import browser
import math { tau }

import ../rules/grid { Cell }
import ../rules/husk { Husk }
import ../rules/vector { Vector }
import ../rules/watch { Watch }
import ./brush { Pen, disc, glow }
import ./chart { ink }
import ./stage { ember }

pub table Look | color: Literal {
  asleep       | "#9a93a8"
  held         | "#d49bff"
  loose        | "#ff3b24"
}

// The legend's `HuskGlyph` is drawn from these too. Paths and sizes are in hundredths of a cell.
pub const whorl: Literal =
  "M0 -38L9 -17L30 -24L19 -4L37 8L15 12L16 34L0 19L-16 34L-15 12L-37 8L-19 -4L-30 -24L-9 -17Z"

pub const eyes: Literal = "M2 3L12 -6L10 5ZM-2 3L-12 -6L-10 5Z"
pub const eye_color: Literal = "#fff0b0"
pub const face_color: Literal = ink
pub const face_radius = 14.0
pub const ring_color: Literal = "#ffffff"
pub const ring_radius = 45.0
pub const ring_width = 7.0

pub fn look_of(standing: Husk, watch: Watch) -> Look {
  if not standing.is_awake() { return :asleep }
  if watch.covers(standing.cell) { :held } else { :loose }
}

pub fn draw(pen: Pen, cell: Cell, look: Look) {
  in_cell(pen, cell, () => {
    if look == :loose { glow(pen, Vector {}, 70.0, ember, 0.8) }
    draw_whorl(pen, look.color, ink)
    disc(pen, Vector {}, face_radius, face_color)
    if look != :asleep {
      pen.fill_style = eye_color
      pen.fill(Path2D(eyes))
    }
  })
}

// An empty outline marks where one was last watched.
pub fn draw_trace(pen: Pen, cell: Cell, opacity: F64) {
  in_cell(pen, cell, () => draw_whorl(pen, "transparent", ember.css(opacity: opacity)))
}

// A ring marks the one that caught her.
pub fn draw_ring(pen: Pen, cell: Cell) {
  in_cell(pen, cell, () => {
    pen.begin_path()
    pen.arc(0, 0, ring_radius, 0, tau)
    pen.line_width = ring_width
    pen.stroke_style = ring_color
    pen.stroke()
  })
}

fn draw_whorl(pen: Pen, fill: Str, rim: Str) {
  pen.line_width = 8
  pen.stroke_style = rim
  pen.stroke(Path2D(whorl))
  pen.fill_style = fill
  pen.fill(Path2D(whorl))
}

fn in_cell(pen: Pen, cell: Cell, paint: fn()) {
  middle = Vector.middle_of(cell)
  pen.save()
  pen.transform(0.01, 0, 0, 0.01, middle.x, middle.y)
  paint()
  pen.restore()
}
