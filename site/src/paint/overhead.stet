// The replay's picture: the whole maze from above, as it really was.
import browser
import math { tau }

import ../rules/film { Film, Frame, Move }
import ../rules/grid { Edge }
import ../rules/plan { Plan }
import ../rules/vector { Vector, ends_of }
import ./brush { Pen, disc, glow, noise, place_number }
import ./chart
import ./color { Color, hex }
import ./husk_token
import ./scenery
import ./stage { frost }

const green = hex(0x8aa845)

// What a hedge's color means. The replay's legend lists these.
pub table Marking | tint: Color   | label: Str {
  watched         | hex(0xffcf70) | "Held by your gaze"
  frozen          | frost         | "Held by a scarecrow"
  vanished        | hex(0xff7aa8) | "Just vanished"
  grown           | hex(0x8dffb8) | "Just grew"
}

// A move stays marked for this long, and her trail for that long, in the game's seconds.
const mark_seconds = 2.5
const trail_seconds = 60.0

pub fn draw(pen: Pen, size: Vector, recording: Film, seconds: F64) {
  frame = recording.frames[recording.index_at(seconds)]
  plan = frame.plan.value
  chart.begin(pen, size, plan)
  draw_earth(pen, plan)
  chart.draw_gazes(pen, frame.watchers())

  walked =
    recording.frames[recording.index_at(seconds - trail_seconds)..=recording.index_at(seconds)]
  chart.line(pen, walked.map(it => Vector.of_point(it.player.at)), 0.035, "#fff3d966")

  marks = marks_at(recording, seconds)
  draw_marks(pen, plan, marks)
  draw_hedges(pen, frame, marks)
  chart.draw_gate(pen, plan, frame.lost_lanterns.is_empty())
  for cell in frame.lost_lanterns { chart.draw_lantern(pen, cell) }
  draw_husks(pen, frame)
  for pose in frame.scarecrows { chart.draw_scarecrow(pen, pose) }
  chart.draw_player(pen, frame.player, 0.2)
}

fn draw_husks(pen: Pen, frame: Frame) {
  if frame.haunt.husks.is_empty() { return }
  watch = frame.watchers().cells_watched_by(:everyone)
  for at, standing in frame.haunt.husks {
    husk_token.draw(pen, standing.cell, husk_token.look_of(standing, watch))
    if frame.haunt.catcher == at { husk_token.draw_ring(pen, standing.cell) }
  }
}

// The edges that have just changed, each with a strength that fades from 1 to 0.
fn marks_at(recording: Film, seconds: F64) -> Map<Edge, F64> {
  var marks = Map<Edge, F64>()
  for move in recording.moves_by(seconds).filter(it => seconds - it.seconds < mark_seconds) {
    strength = 1.0 - ((seconds - move.seconds) / mark_seconds).powi(2)
    marks[move.shift.opened] = strength
    marks[move.shift.closed] = strength
  }

  marks
}

fn draw_earth(pen: Pen, plan: Plan) {
  pen.fill_style = "#2c2536"
  pen.fill_rect(0, 0, plan.width, plan.width)
  for cell in grid.cells(plan.width) {
    pen.fill_style = "#30293a"
    if (cell.column + cell.row) % 2 == 0 { pen.fill_rect(cell.column, cell.row, 1, 1) }
    if scenery.pumpkin_in(cell) is some(place) {
      disc(pen, place, 0.065, "#a8521f")
      disc(pen, place, 0.016, "#3c4a1e")
    }
  }
}

fn draw_marks(pen: Pen, plan: Plan, marks: Map<Edge, F64>) {
  pen.set_line_dash([0.07, 0.12])
  for edge, strength in marks {
    tint = if plan.is_hedge(edge) { Marking.grown.tint } else { Marking.vanished.tint }
    glow(pen, Vector.of_edge(edge), 0.75, tint, 0.5 * strength)
    chart.draw_edge(pen, edge, 0.06, tint.css(opacity: strength))
  }

  pen.set_line_dash(List<F64>())
}

fn draw_hedges(pen: Pen, frame: Frame, marks: Map<Edge, F64>) {
  plan = frame.plan.value
  in_view = frame.watchers().edges_seen_by(:her)
  frozen = frame.watchers().edges_seen_by(:scarecrows)
  for edge in grid.edges(plan.width).filter(it => plan.is_hedge(it)) {
    tint = if frozen.has(edge) {
      Marking.frozen.tint
    } else if in_view.has(edge) {
      Marking.watched.tint
    } else {
      green.mix(Marking.grown.tint, marks.get(edge) else 0.0)
    }

    draw_hedge(pen, edge, tint)
  }
}

fn draw_hedge(pen: Pen, edge: Edge, tint: Color) {
  chart.draw_edge(pen, edge, 0.14, (tint * 0.55).css())
  draw_leaves(pen, edge, 0.19, tint * 0.72)
  draw_leaves(pen, edge, 0.14, tint)
}

// From above, each of a hedge's six stalks is a whorl of five leaves.
fn draw_leaves(pen: Pen, edge: Edge, length: F64, tint: Color) {
  (from, to) = ends_of(edge)
  pen.begin_path()
  for stalk in 0..6 {
    root = from + (to - from) * ((F64(stalk) + 0.5) / 6.0)
    twist = noise(place_number(edge.start.column, edge.start.row) * 6 + stalk) / length
    for leaf in 0..5 {
      reach = Vector.along(twist + F64(leaf) * tau / 5.0) * length
      bulge = reach.quarter_turn() * 0.3
      brush.leaf(pen, root, root + reach * 0.4 + bulge, root + reach, root + reach * 0.4 - bulge)
    }
  }

  pen.fill_style = tint.css()
  pen.fill()
}
