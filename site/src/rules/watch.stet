// Which cells are being watched.
import ./field { Field }
import ./grid { Cell, Edge, Side }
import ./plan { Plan }
import ./sight { Gaze, can_see, edges_in }

// Whether someone stands in the cell or sees any part of it. Sight gets into a cell only by a gap,
// so the outside of a hedge doesn't count.
pub spec fn watches(plan: Plan, gaze: Gaze, cell: Cell) -> Bool {
  gaze.eye.cell() == cell or any side: Side {
    not plan.is_hedge(cell.edge(side)) and can_see(plan, gaze, cell.edge(side))
  }
}

// Whether she watches the cell herself, with her eyes or in her raised mirror.
pub spec fn she_watches(world: Field, plan: Plan, cell: Cell) -> Bool {
  watches(plan, world.player.gaze(), cell)
    or (world.is_mirror_up and watches(plan, world.player.mirror_gaze(), cell))
}

// Whether she or a scarecrow watches the cell, if the hedges stand as in `plan`.
pub spec fn is_cell_watched(world: Field, plan: Plan, cell: Cell) -> Bool {
  she_watches(world, plan, cell)
    or any pose in world.scarecrows { watches(plan, pose.gaze(), cell) }
}

// The cells that some watchers stand in, and the gaps that they see.
pub type Watch { stations: List<Cell>, gaps: List<Edge> }

pub fn Watch.new(plan: Plan, gazes: [Gaze]) -> Watch {
  claim every gaze in gazes {
    every cell: Cell {
      if watches(plan, gaze, cell) { result.covers(cell) }
    }
  }

  Watch {
    stations: gazes.map(gaze => gaze.eye.cell()),
    gaps: edges_in(plan, gazes).filter(edge => not plan.is_hedge(edge)),
  }
}

pub fn Watch.by_everyone(world: Field) -> Watch {
  claim every cell: Cell {
    if is_cell_watched(world, world.maze.plan, cell) { result.covers(cell) }
  }

  world.watchers().cells_watched_by(:everyone)
}

pub fn Watch.covers(self, cell: Cell) -> Bool {
  @stations.has(cell) or Side.all.any(side => @gaps.has(cell.edge(side)))
}
