// A maze, and the one way in which it can change.
import ./grid { Edge }
import ./plan { Plan, all_reach_gate }

pub type Maze { pub readonly plan: Plan }
  // Every cell is connected to the gate.
  claim all_reach_gate(@plan)

// The hedge at `opened` goes, and one grows at `closed`.
pub data Shift { opened: Edge, closed: Edge }

// Returns none if the plan cuts any cell off from the gate.
pub fn Maze.from_plan(take layout: Plan) -> Maze? {
  claim (result is not none) == all_reach_gate(layout)
  claim if result is some(maze) { identical(maze.plan, layout) }

  if layout.is_connected() { Maze { plan: layout } } else { none }
}

// Exactly one hedge has gone, exactly one has grown, and everything else is as it was.
pub spec fn is_one_swap(before: Plan, after: Plan, shift: Shift) -> Bool {
  after.width == before.width
    and before.is_hedge(shift.opened)
    and not after.is_hedge(shift.opened)
    and not before.is_hedge(shift.closed)
    and after.is_hedge(shift.closed)
    and every edge: Edge {
      edge == shift.opened or edge == shift.closed or after.is_hedge(edge) == before.is_hedge(edge)
    }
}

// Returns none unless the shift swaps an inner hedge for a gap, and leaves every cell connected.
pub fn Maze.shifted(self, shift: Shift) -> Maze? {
  claim if result is some(maze) { is_one_swap(@plan, maze.plan, shift) }

  can_open = @plan.is_inner(shift.opened) and @plan.is_hedge(shift.opened)
  if not can_open or @plan.is_hedge(shift.closed) { return none }

  var next = @plan
  next.hedges.swap_remove(shift.opened)
  next.hedges.add(shift.closed)
  Maze.from_plan(next)
}
