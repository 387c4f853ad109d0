// The marks that the two overhead pictures share. Once `begin` has run, the pen draws in cells.
import browser

import ../rules/field { Pose }
import ../rules/grid { Cell, Edge }
import ../rules/plan { Plan }
import ../rules/sight { Gaze }
import ../rules/vector { Vector, ends_of }
import ../rules/watchers { Watchers }
import ./brush { Pen, disc, glow, outline, polygon }
import ./color { Color, hex }
import ./fan
import ./lantern
import ./stage { flame, frost }

// The space round the field, in cells.
pub const margin = 0.4

pub const ink: Literal = "#12112b"

// Clears a square canvas, and fits the field to it.
pub fn begin(pen: Pen, size: Vector, plan: Plan) {
  scale = size / (F64(plan.width) + 2.0 * margin)
  pen.reset_transform()
  pen.clear_rect(0, 0, size.x, size.y)
  pen.set_transform(scale.x, 0, 0, scale.y, margin * scale.x, margin * scale.y)
  pen.line_cap = :round
  pen.line_join = :round
}

pub fn line(pen: Pen, through: [Vector], width: F64, style: Str) {
  pen.begin_path()
  outline(pen, through)
  pen.line_width = width
  pen.stroke_style = style
  pen.stroke()
}

pub fn draw_edge(pen: Pen, edge: Edge, width: F64, style: Str) {
  (from, to) = ends_of(edge)
  line(pen, [from, to], width, style)
}

pub fn draw_gazes(pen: Pen, watchers: Watchers) {
  for gaze in watchers.gazes_of(:scarecrows) { draw_gaze(pen, watchers.plan, gaze, frost) }
  for gaze in watchers.gazes_of(:her) { draw_gaze(pen, watchers.plan, gaze, flame) }
}

fn draw_gaze(pen: Pen, plan: Plan, gaze: Gaze, tint: Color) {
  pen.begin_path()
  for triangle in fan.triangles(plan, gaze) { outline(pen, triangle) }
  pen.fill_style = tint.css(opacity: 0.38)
  pen.fill()
}

pub fn draw_gate(pen: Pen, plan: Plan, is_unlocked: Bool) {
  middle = Vector.of_edge(plan.gate())
  if is_unlocked { glow(pen, middle, 1.1, flame, 1.0) }
  for side in [-0.34, 0.34] {
    door = [(0.0, -0.2), (side, -0.2), (side, 0.2), (0.0, 0.2), (0.0, -0.2), (side, 0.2)].map(
      ((x, y)) => middle + Vector { x, y }
    )
    polygon(pen, door[..4], "#d0503f")
    line(pen, door, 0.035, "#fff3d9")
  }
}

pub fn draw_lantern(pen: Pen, cell: Cell) {
  middle = Vector.middle_of(cell)
  glow(pen, middle, 0.75, flame, 0.8)
  pen.save()
  pen.transform(0.026, 0, 0, 0.026, middle.x, middle.y + 0.25)
  for layer in lantern.lit {
    pen.fill_style = hex(layer.color).css()
    pen.fill(Path2D(layer.path))
  }

  pen.restore()
}

// From above, a scarecrow is a hat between two outstretched arms.
pub fn draw_scarecrow(pen: Pen, pose: Pose) {
  (at, forward) = (Vector.of_point(pose.at), Vector.along(pose.heading))
  arm = forward.quarter_turn() * 0.24
  line(pen, [at - arm, at + arm], 0.14, ink)
  line(pen, [at - arm, at + arm], 0.09, frost.css())
  disc(pen, at, 0.15, ink)
  disc(pen, at, 0.125, frost.css())
  disc(pen, at, 0.06, "#4388b0")
}

pub fn draw_player(pen: Pen, pose: Pose, size: F64) {
  at = Vector.of_point(pose.at)
  arrow = [(0.0, 1.0), (2.4, 0.9), (0.0, -0.3), (-2.4, 0.9), (0.0, 1.0)].map(
    ((angle, reach)) => at + Vector.along(pose.heading + angle) * (reach * size)
  )
  line(pen, arrow, 0.07, ink)
  polygon(pen, arrow, "#ffffff")
}
