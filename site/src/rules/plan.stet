// Where the hedges stand, and where someone could walk between them.
import ./grid { Cell, Edge, Side, Width }

// `hedges` has those inside the field. The border is always closed, so it isn't listed.
pub data Plan { width: Width, hedges: Set<Edge> }

// The gate is in the middle of the south border.
pub fn Plan.gate_cell(self) -> Cell { Cell { column: @width / 2, row: @width - 1 } }
pub fn Plan.gate(self) -> Edge { @gate_cell().edge(:south) }

pub fn Plan.has_cell(self, cell: Cell) -> Bool { cell.column < @width and cell.row < @width }

// Whether the edge has a cell of the field on both sides.
pub fn Plan.is_inner(self, edge: Edge) -> Bool {
  match edge.run {
    :east => edge.start.column < @width and 0 < edge.start.row < @width
    :south => edge.start.row < @width and 0 < edge.start.column < @width
  }
}

pub fn Plan.is_hedge(self, edge: Edge) -> Bool { not @is_inner(edge) or @hedges.has(edge) }

pub fn Plan.is_dead_end(self, cell: Cell) -> Bool {
  Side.all.count(side => @is_hedge(cell.edge(side))) == 3
}

// The cell that a step through this side leads to, or none if a hedge is in the way.
pub fn Plan.through(self, cell: Cell, side: Side) -> Cell? {
  if @is_hedge(cell.edge(side)) { none } else { cell.neighbor(side, @width) }
}

// Whether there's a walk of at most `steps` steps from one cell to the other.
pub spec fn can_walk(plan: Plan, from: Cell, to: Cell, steps: Int) -> Bool {
  if from == to { return true }
  steps > 0 and any side: Side {
    plan.through(from, side) is some(next) and can_walk(plan, next, to, steps - 1)
  }
}

pub spec fn all_reach_gate(plan: Plan) -> Bool {
  every cell: Cell {
    if plan.has_cell(cell) {
      any steps: Int { can_walk(plan, cell, plan.gate_cell(), steps) }
    }
  }
}

// Every cell that's one step from this one has been found.
spec fn is_explored(plan: Plan, found: Map<Cell, Int>, cell: Cell) -> Bool {
  every side: Side {
    if plan.through(cell, side) is some(next) { found.has(next) }
  }
}

// How many steps it takes to reach `goal`, from each cell that can. It's a breadth-first search.
pub fn Plan.distances(self, goal: Cell) -> Map<Cell, Int> {
  claim every cell, steps in result { can_walk(self, cell, goal, steps) }
  claim result.has(goal) and every cell, _ in result { is_explored(self, result, cell) }

  var found = Map<Cell, Int>(), queue: List<Cell> = [goal]
  found[goal] = 0
  while not queue.is_empty() {
    invariant found.has(goal)
    invariant every cell, steps in found { steps >= 0 and can_walk(self, cell, goal, steps) }
    invariant every cell, _ in found { queue.has(cell) or is_explored(self, found, cell) }

    here = queue.remove(0)
    distance = found.get(here) else panic("a cell is found before it's queued")
    for at, side in Side.all {
      invariant found.has(goal)
      invariant every cell, steps in found { steps >= 0 and can_walk(self, cell, goal, steps) }
      invariant every cell, _ in found {
        cell == here or queue.has(cell) or is_explored(self, found, cell)
      }

      invariant every done: Side {
        if Int(done) < at and @through(here, done) is some(next) { found.has(next) }
      }

      next = @through(here, side) else continue
      if found.has(next) { continue }
      prove @through(next, side.opposite()) == here
      found[next] = distance + 1
      queue.push(next)
    }
  }

  found
}

// A search that has nothing left to explore has found every cell that can walk to its goal.
proof fn misses_nothing(plan: Plan, found: Map<Cell, Int>, from: Cell, goal: Cell, steps: Int) {
  require found.has(goal) and every cell, _ in found { is_explored(plan, found, cell) }
  require can_walk(plan, from, goal, steps)
  claim found.has(from)

  if from == goal { return }
  side = Side.all.first_where(
    it => plan.through(from, it) is some(next) and can_walk(plan, next, goal, steps - 1)
  ) else return
  next = plan.through(from, side) else return
  misses_nothing(plan, found, next, goal, steps - 1)
  prove plan.through(next, side.opposite()) == from
}

pub fn Plan.is_connected(self) -> Bool {
  claim result == all_reach_gate(self)

  found = @distances(@gate_cell())
  prove every cell: Cell {
    every steps: Int {
      if can_walk(self, cell, @gate_cell(), steps) { found.has(cell) }
    }
  } by {
    misses_nothing(self, found, cell, @gate_cell(), steps)
  }

  grid.cells(@width).all(cell => found.has(cell))
}

// The first step toward the goal that `distances` were measured from, or none at the goal.
pub fn Plan.step_nearer(self, distances: Map<Cell, Int>, from: Cell) -> (Side, Cell)? {
  claim if result is some((side, next)) { @through(from, side) == next }

  distance = try distances.get(from)
  for side in Side.all {
    next = @through(from, side) else continue
    if distances.get(next) == distance - 1 { return (side, next) }
  }

  none
}
