import ./grid { Cell, Side }
import ./sketches { cell, plan_of, small_maze }

test "distances go round the hedges" {
  layout = small_maze().plan
  found = layout.distances(layout.gate_cell())
  expect grid.cells(3).filter_map(at => found.get(at)) == [3, 4, 5, 2, 1, 6, 1, 0, 7]
}

test "a plan with a walled-in cell isn't a maze" {
  layout = plan_of("""
    +--+--+
    |  |  |
    +--+  +
    |     |
    +--+--+
    """)
  expect Maze.from_plan(layout) is none
}

test "opening a hedge allows just the gaps on the new loop to close" {
  opened = cell(1, 1).edge(:north)
  on_loop = [
    cell(1, 1).edge(:south), cell(1, 2).edge(:west), cell(0, 2).edge(:north),
    cell(0, 1).edge(:north), cell(0, 0).edge(:east),
  ]
  for at in grid.cells(3) {
    for side in Side.all {
      closed = at.edge(side)
      expect (small_maze().shifted(Shift { opened, closed }) is not none) == on_loop.has(closed)
    }
  }
}

test "neither the border, the gate nor a gap can be opened" {
  // With no hedges inside, closing one gap cuts nothing off.
  meadow = Maze.from_plan(Plan { width: 3, hedges: Set<Edge>() }) else panic("it's all open")
  closed = cell(1, 1).edge(:north)
  for opened in [cell(0, 0).edge(:west), meadow.plan.gate(), cell(1, 1).edge(:south)] {
    expect meadow.shifted(Shift { opened, closed }) is none
  }
}
