// Which cells are being watched.
import ./field { Field, Pose, edges_seen_by, is_watched }
import ./grid { Cell, Edge, Side }
import ./plan { Plan }

// Whether she or a scarecrow stands in the cell or sees any part of it, if the hedges stand as in
// `plan`. Sight gets into a cell only by a gap, so the outside of a hedge doesn't count.
pub spec fn is_cell_watched(world: Field, plan: Plan, cell: Cell) -> Bool {
  world.player.at.cell() == cell
    or any pose in world.scarecrows { pose.at.cell() == cell }
    or any side: Side {
      not plan.is_hedge(cell.edge(side)) and is_watched(world, plan, cell.edge(side))
    }
}

// The cells that some watchers stand in, and the gaps that they see.
pub type Watch { stations: List<Cell>, gaps: List<Edge> }

pub fn Watch.new(plan: Plan, watchers: [Pose]) -> Watch {
  Watch {
    stations: watchers.map(pose => pose.at.cell()),
    gaps: edges_seen_by(plan, watchers).filter(edge => not plan.is_hedge(edge)),
  }
}

pub fn Watch.by_everyone(world: Field) -> Watch {
  claim every cell: Cell {
    if is_cell_watched(world, world.maze.plan, cell) { result.covers(cell) }
  }

  Watch(world.maze.plan, world.scarecrows + [world.player])
}

pub fn Watch.covers(self, cell: Cell) -> Bool {
  @stations.has(cell) or Side.all.any(side => @gaps.has(cell.edge(side)))
}
