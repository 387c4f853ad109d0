// The first-person picture. It draws only the edges that `look` reports, which are the ones that
// the rules hold still, so it has no way to show a hedge changing.
import ../rules/field { Field }
import ../rules/grid { Cell, Edge }
import ../rules/sight { look }
import ../rules/vector { Vector }
import ./brush { Pen }
import ./camera { Camera }
import ./corn { Season, Stalk }
import ./ground
import ./sky
import ./stage { Stage }
import ./stalks { StalkShape }

// Something that stands on the ground, and may hide what's behind it.
type Figure = thicket(Edge, Season) | stalk(Stalk)

// `cell` is the cell that the figure is seen in.
data Placed { figure: Figure, cell: Cell, depth: F64 }

pub fn draw(pen: Pen, size: Vector, shapes: [StalkShape], world: Field, seconds: F64) {
  stage = Stage { pen, camera: Camera(world.player, size), seconds, lamps: [], own_light: 0.8 }
  seen = look(world.maze.plan, world.player.gaze()).edges.keys()
  sky.draw(stage)
  draw_ground(stage, world, seen)

  // A line of sight gets one step farther from her cell with each cell that it enters. So a figure
  // can only be hidden by one that's fewer steps away, or by a nearer one in its own cell.
  here = world.player.at.cell()
  var figures = place_corn(stage.camera, world, seen)
  figures.sort_by(placed => (-here.steps_to(placed.cell), -placed.depth))
  for placed in figures {
    match placed.figure {
      :thicket(edge, season) => corn.draw_thicket(stage, edge, season)
      :stalk(stalk) => corn.draw_stalk(stage, shapes, stalk)
    }
  }
}

fn draw_ground(stage: Stage, world: Field, seen: [Edge]) {
  ground.draw(stage)
  for cell in Set.of(seen.map(edge => cell_before(edge, stage.camera))) {
    ground.strew(stage, cell)
  }

  for edge in seen {
    if world.maze.plan.is_hedge(edge) { corn.draw_shadow(stage, edge) }
  }
}

fn place_corn(camera: Camera, world: Field, seen: [Edge]) -> List<Placed> {
  var figures = List<Placed>()
  for edge in seen.filter(it => world.maze.plan.is_hedge(it)) {
    cell = cell_before(edge, camera)
    figures.push(Placed { figure: :thicket(edge, :restless), cell, depth: F64.infinity() })
    figures.append(place_stalks(camera, corn.hedge_stalks(edge, camera.at, :restless), cell))
  }

  for corner in Set.of(seen.map(edge => edge.start) + seen.map(edge => edge.end())) {
    place = Vector.of_corner(corner)
    nearest_cell = (place + (camera.at - place) * 0.01).to_point().cell()
    figures.append(place_stalks(camera, corn.corner_stalks(corner, :restless), nearest_cell))
  }

  figures
}

fn place_stalks(camera: Camera, clump: [Stalk], cell: Cell) -> List<Placed> {
  clump.map(stalk => Placed { figure: :stalk(stalk), cell, depth: camera.depth(stalk.place) })
}

// The cell on the camera's side of an edge.
fn cell_before(edge: Edge, camera: Camera) -> Cell {
  (Vector.of_edge(edge) + corn.facing(edge, camera.at) * 0.5).to_point().cell()
}
