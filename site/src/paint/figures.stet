// Lists all that stands in her view, in the order in which it has to be painted.
import ../rules/field { Field }
import ../rules/grid { Cell, Corner, Edge }
import ../rules/husk { Husk }
import ../rules/vector { Vector }
import ./camera { Camera }
import ./corn { Season, Stalk }
import ./gate
import ./stage { Stage }
import ./scenery

pub type Kind =
  | thicket(Edge, Season)
  | gate
  | stalk(Stalk)
  | scarecrow(heading: F64)
  | husk(Husk, is_frosted: Bool)
  | lantern
  | pumpkin
  | firefly

// `cell` is the cell that the figure is seen in.
pub data Figure { kind: Kind, place: Vector, cell: Cell }

// Thickets and the gate line the far sides of a cell, so they're behind everything else in it.
table layer(kind: Kind) -> Int {
  :thicket(_, _) => 0
  :gate          => 1
  else           => 2
}

pub fn back_to_front(stage: Stage, world: Field, husks: [Husk], seen: [Edge]) -> List<Figure> {
  (camera, plan) = (stage.camera, world.maze.plan)
  frozen = world.watchers().edges_seen_by(:scarecrows)
  frozen_corners = corners_of(frozen)

  var all = List<Figure>()
  for edge in seen.filter(it => plan.is_hedge(it)) {
    all.append(hedge(camera, edge, season_of(frozen.has(edge)), edge == plan.gate()))
  }

  for corner in corners_of(seen) {
    all.append(clump(camera, corner, season_of(frozen_corners.has(corner))))
  }

  for cell in cells_before(seen, camera) { all.append(contents(stage, world, husks, cell)) }

  // A line of sight gets one step farther from her cell with each cell that it enters. So a figure
  // can only be hidden by one that's fewer steps away, or by a nearer one in its own cell.
  here = world.player.at.cell()
  all.sorted_by(it => (-here.steps_to(it.cell), layer(it.kind), -camera.depth(it.place)))
}

fn season_of(is_frozen: Bool) -> Season {
  if is_frozen { :frozen } else { :restless }
}

fn hedge(camera: Camera, edge: Edge, season: Season, has_gate: Bool) -> List<Figure> {
  (middle, cell) = (Vector.of_edge(edge), cell_before(edge, camera))
  var parts = stand(corn.hedge_stalks(edge, camera.at, season), cell)
  if has_gate {
    parts.retain(part => (part.place.x - middle.x).abs() > gate.half_width)
    parts.push(Figure { kind: :gate, place: middle, cell })
  }

  parts.push(Figure { kind: :thicket(edge, season), place: middle, cell })
  parts
}

fn clump(camera: Camera, corner: Corner, season: Season) -> List<Figure> {
  place = Vector.of_corner(corner)
  nearest_cell = (place + (camera.at - place) * 0.01).to_point().cell()
  stand(corn.corner_stalks(corner, season), nearest_cell)
}

fn stand(stalks: [Stalk], cell: Cell) -> List<Figure> {
  stalks.map(stalk => Figure { kind: :stalk(stalk), place: stalk.place, cell })
}

fn contents(stage: Stage, world: Field, husks: [Husk], cell: Cell) -> List<Figure> {
  middle = Vector.middle_of(cell)
  var found: List<Figure> = [
    Figure { kind: :firefly, place: scenery.firefly_in(cell, stage.seconds), cell },
  ]
  if scenery.pumpkin_in(cell) is some(place) { found.push(Figure { kind: :pumpkin, place, cell }) }

  // A Husk comes first, so that it doesn't hide a lantern in the same place.
  for standing in husks.filter(it => it.cell == cell) {
    is_frosted = world.watchers().cells_watched_by(:scarecrows).covers(cell)
    found.push(Figure { kind: :husk(standing, is_frosted), place: middle, cell })
  }

  if stage.lamps.has(middle) { found.push(Figure { kind: :lantern, place: middle, cell }) }
  for pose in world.scarecrows.filter(it => it.at.cell() == cell) {
    found.push(Figure { kind: :scarecrow(pose.heading), place: Vector.of_point(pose.at), cell })
  }

  found
}

fn corners_of(edges: [Edge]) -> Set<Corner> {
  Set.of(edges.map(edge => edge.start) + edges.map(edge => edge.end()))
}

pub fn cells_before(edges: [Edge], camera: Camera) -> Set<Cell> {
  Set.of(edges.map(edge => cell_before(edge, camera)))
}

// The cell on the camera's side of an edge.
fn cell_before(edge: Edge, camera: Camera) -> Cell {
  (Vector.of_edge(edge) + corn.facing(edge, camera.at) * 0.5).to_point().cell()
}
