// A dead corn leaf, with ragged edges, a fold down its rib, and veins.
import browser
import math { pi }

import ../rules/vector { Vector }
import ./brush { Pen, noise, outline, polygon }
import ./color { Color }

// It curves from its root toward `bend`, and ends in a point. `tone` runs from 0 to 1.
pub data Leaf { root: Vector, bend: Vector, tip: Vector, width: F64, tone: F64 }

// The colors of tones 0, 0.5 and 1, as they appear in the light where the leaves are.
pub data Tints { dark: Color, middle: Color, pale: Color }

pub fn Tints.css(self, tone: F64, opacity: F64 = 1.0) -> Text {
  @middle.mix(if tone < 0.5 { @dark } else { @pale }, (tone * 2.0 - 1.0).abs())
    .css(opacity: opacity)
}

// The veins are slow to paint, so they fade out as `detail` goes from 1 to 0.
pub fn Leaf.draw(self, pen: Pen, tints: Tints, detail: F64) {
  (left, rib, right) = (@line(-1.0), @line(0.0), @line(1.0))
  polygon(pen, left + right.reversed(), tints.css(@tone * 0.68))
  pen.line_width = 0.2
  pen.stroke_style = tints.css(0.05)
  pen.stroke()

  // The light falls on whichever half is uppermost.
  lit = if left[4].y < right[4].y { left } else { right }
  polygon(pen, lit + rib.reversed(), tints.css(@tone))
  if detail <= 0.0 or @width < 1.5 { return }

  pen.begin_path()
  for across in [-0.65, -0.33, 0.0, 0.33, 0.65] { outline(pen, @line(across)) }
  pen.line_width = 0.07
  pen.stroke_style = tints.css(@tone * 0.25, opacity: 0.6 * detail)
  pen.stroke()
}

// A line from root to tip. `across` is 0 for the rib, and -1 or 1 for an edge.
fn Leaf.line(self, across: F64) -> List<Vector> {
  seed = (@tip.x * 31.0 + @tip.y * 57.0).to_int_clamped() + if across < 0.0 { 20 } else { 0 }
  List.filled_by(11, step => {
    along = F64(step) / 10.0
    (from, to) = (@root + (@bend - @root) * along, @bend + (@tip - @bend) * along)
    run = to - from
    swell = ((0.12 + 0.88 * along).pow(0.7) * pi).sin() * (0.8 + 0.35 * noise(seed + step))
    from + run * along + run.quarter_turn() * (across * swell * @width / 2.0 / run.length())
  })
}
