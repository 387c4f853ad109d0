// The first-person picture, and the mirror's. Each draws only the edges that `look` reports, which
// are the ones that the rules hold still, so it has no way to show a hedge changing.
import browser

import ../rules/field { Field }
import ../rules/game { Game, lantern_count }
import ../rules/grid { Cell, Edge }
import ../rules/husk { Husk }
import ../rules/sight { Gaze, look }
import ../rules/vector { Vector }
import ./brush { Pen }
import ./camera { Camera }
import ./corn
import ./figures { Figure }
import ./gate
import ./ground
import ./husk_figure
import ./lantern
import ./scarecrow
import ./sky
import ./stage { Stage }
import ./stalks { StalkShape }
import ./scenery

// All that a picture shows.
pub data Scene { world: read Field, husks: [Husk], lost_lanterns: [Cell], seconds: F64 }

pub fn Scene.of(state: Game) -> Scene {
  Scene {
    world: state.field,
    husks: state.haunt.husks,
    lost_lanterns: state.lost_lanterns,
    seconds: state.seconds,
  }
}

pub fn Scene.draw(self, pen: Pen, size: Vector, shapes: [StalkShape]) {
  her = @world.player
  @draw_through(pen, Camera(her, size), her.gaze(), shapes)
}

// What she'd see if she turned around, with its left and right swapped.
pub fn Scene.draw_reflection(self, pen: Pen, size: Vector, shapes: [StalkShape]) {
  her = @world.player
  @draw_through(pen, Camera.in_mirror(her, size), her.mirror_gaze(), shapes)
  pen.set_transform(-1, 0, 0, 1, size.x, 0)
  pen.draw_image(pen.canvas, 0, 0)
  pen.reset_transform()
}

fn Scene.draw_through(self, pen: Pen, camera: Camera, gaze: Gaze, shapes: [StalkShape]) {
  plan = @world.maze.plan
  found = lantern_count - @lost_lanterns.size
  stage = Stage {
    pen,
    camera,
    seconds: @seconds,
    lamps: @lost_lanterns.map(cell => Vector.middle_of(cell)),
    own_light: 0.7 + 0.2 * F64(found),
  }

  sky.draw(stage)
  for lamp in stage.lamps { lantern.draw_beacon(stage, lamp) }
  if @lost_lanterns.is_empty() { lantern.draw_beacon(stage, Vector.of_edge(plan.gate())) }

  seen = look(plan, gaze).edges.keys()
  draw_ground(stage, @world, seen)
  for figure in figures.back_to_front(stage, @world, @husks, seen) {
    draw_figure(stage, shapes, figure, found)
  }
}

fn draw_ground(stage: Stage, world: Field, seen: [Edge]) {
  ground.draw(stage)
  for lamp in stage.lamps { lantern.draw_pool_of_light(stage, lamp) }
  for cell in figures.cells_before(seen, stage.camera) { ground.strew(stage, cell) }
  scarecrow.draw_frost(stage, world)
  for edge in seen {
    if world.maze.plan.is_hedge(edge) { corn.draw_shadow(stage, edge) }
  }
}

fn draw_figure(stage: Stage, shapes: [StalkShape], figure: Figure, lanterns_found: Int) {
  match figure.kind {
    :thicket(edge, season) => corn.draw_thicket(stage, edge, season)
    :gate => gate.draw(stage, figure.place, lanterns_found)
    :stalk(stalk) => corn.draw_stalk(stage, shapes, stalk)
    :scarecrow(heading) => scarecrow.draw(stage, figure.place, heading)
    :husk(standing, is_frosted) => husk_figure.draw(stage, figure.place, standing, is_frosted)
    :lantern => lantern.draw_lost(stage, figure.place)
    :pumpkin => scenery.draw_pumpkin(stage, figure.cell, figure.place)
    :firefly => scenery.draw_firefly(stage, figure.cell, figure.place)
  }
}
