// Helpers that let a test draw its maze as text.
import ./grid { Cell, Edge, Index, Width }
import ./maze { Maze }
import ./plan { Plan }

pub fn cell(column: Index, row: Index) -> Cell { Cell { column, row } }

pub fn plan_of(sketch: Str) -> Plan {
  lines = sketch.lines()
  width = Width.of(lines.size / 2) else panic("the sketch is the wrong size")
  var hedges = Set<Edge>()
  for at in grid.cells(width) {
    if at.row > 0 and lines[at.row * 2][at.column * 3 + 1] == '-' { hedges.add(at.edge(:north)) }
    if at.column > 0 and lines[at.row * 2 + 1][at.column * 3] == '|' { hedges.add(at.edge(:west)) }
  }

  Plan { width, hedges }
}

pub fn maze_of(sketch: Str) -> Maze {
  Maze.from_plan(plan_of(sketch)) else panic("the sketch isn't connected")
}

// From the gate, a corridor runs north to a dead end in the middle cell.
pub fn small_maze() -> Maze {
  maze_of("""
    +--+--+--+
    |        |
    +  +--+  +
    |  |  |  |
    +  +  +  +
    |     |  |
    +--+--+--+
    """)
}
