// Plants a new maze at random.
import random { Rng }
import ./grid { Cell, Edge, Side, Width }
import ./maze { Maze }
import ./plan { Plan }

// Cuts paths through solid corn by a walk that never crosses itself, and backs up when it's stuck.
// That leaves just one way between any two cells.
pub fn plant(width: Width, edit rng: Rng) -> Maze {
  var layout = solid_corn(width)
  entrance = layout.gate_cell()

  // The first cut goes straight in from the gate, so that nobody starts with her nose in a hedge.
  var trail: List<Cell> = [entrance, cut(edit layout, entrance, :north)]
  var visited = Set.of(trail)
  while trail.pop() is some(here) {
    uncut =
      Side.all.filter(side => here.neighbor(side, width) is some(next) and not visited.has(next))
    next = cut(edit layout, here, rng.choice(uncut) else continue)
    visited.add(next)
    trail.extend([here, next])
  }

  Maze.from_plan(layout) else panic("the walk visits every cell")
}

fn solid_corn(width: Width) -> Plan {
  var layout = Plan { width, hedges: Set<Edge>() }
  for edge in grid.edges(width) {
    if layout.is_inner(edge) { layout.hedges.add(edge) }
  }

  layout
}

// Removes a hedge, and returns the cell behind it.
fn cut(edit layout: Plan, cell: Cell, side: Side) -> Cell {
  layout.hedges.swap_remove(cell.edge(side))
  layout.through(cell, side) else panic("the border is never cut")
}

// One lantern is lost along each of the three borders that have no gate.
pub fn lantern_cells(width: Width, edit rng: Rng) -> List<Cell> {
  require width >= 5
  claim every cell in result { cell.column < width and cell.row < width }

  [
    Cell { column: 0, row: 1 + rng.below(width - 2) },
    Cell { column: 1 + rng.below(width - 2), row: 0 },
    Cell { column: width - 1, row: 1 + rng.below(width - 2) },
  ]
}
