// Which cells are being watched.
import ./field { Field, Pose, edges_seen_by }
import ./grid { Cell, Edge, Side }
import ./plan { Plan }
import ./sight { can_see }

// Whether someone stands in the cell or sees any part of it. Sight gets into a cell only by a gap,
// so the outside of a hedge doesn't count.
pub spec fn watches(plan: Plan, pose: Pose, cell: Cell) -> Bool {
  pose.at.cell() == cell or any side: Side {
    not plan.is_hedge(cell.edge(side)) and can_see(plan, pose.gaze(), cell.edge(side))
  }
}

// Whether she watches the cell herself, with her eyes or in her raised mirror.
pub spec fn she_watches(world: Field, plan: Plan, cell: Cell) -> Bool {
  watches(plan, world.player, cell)
    or (world.is_mirror_up and watches(plan, world.player.in_mirror(), cell))
}

// Whether she or a scarecrow watches the cell, if the hedges stand as in `plan`.
pub spec fn is_cell_watched(world: Field, plan: Plan, cell: Cell) -> Bool {
  she_watches(world, plan, cell) or any pose in world.scarecrows { watches(plan, pose, cell) }
}

// The cells that some watchers stand in, and the gaps that they see.
pub type Watch { stations: List<Cell>, gaps: List<Edge> }

pub fn Watch.new(plan: Plan, watchers: [Pose]) -> Watch {
  claim every pose in watchers {
    every cell: Cell {
      if watches(plan, pose, cell) { result.covers(cell) }
    }
  }

  Watch {
    stations: watchers.map(pose => pose.at.cell()),
    gaps: edges_seen_by(plan, watchers).filter(edge => not plan.is_hedge(edge)),
  }
}

pub fn Watch.by_everyone(world: Field) -> Watch {
  claim every cell: Cell {
    if is_cell_watched(world, world.maze.plan, cell) { result.covers(cell) }
  }

  Watch(world.maze.plan, world.scarecrows + world.her_views())
}

pub fn Watch.covers(self, cell: Cell) -> Bool {
  @stations.has(cell) or Side.all.any(side => @gaps.has(cell.edge(side)))
}
