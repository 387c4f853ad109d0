// The square grid that the corn is planted on. Columns run east, and rows run south.

// No maze is wider than this, which keeps all of the geometry within exact integers.
pub const max_width = 15

pub type Width = Int where 2 <= it <= max_width
pub type Index = Int where 0 <= it < max_width
pub type Line = Int where 0 <= it <= max_width

pub data Cell { column: Index, row: Index }

// A point where grid lines cross. It has the same numbers as the cell to its southeast.
pub data Corner { column: Line, row: Line }

pub type Run = east | south

// The line between two cells. At any moment it's either a hedge or a gap.
pub data Edge { start: Corner, run: Run }

pub fn Edge.end(self) -> Corner {
  match @run {
    :east => Corner { ..@start, column: @start.column + 1 }
    :south => Corner { ..@start, row: @start.row + 1 }
  }
}

pub table Side | dx: Int | dy: Int {
  north        | 0       | -1
  east         | 1       | 0
  south        | 0       | 1
  west         | -1      | 0
}

pub table Side.opposite(self) -> Side {
  :north => :south
  :east  => :west
  :south => :north
  :west  => :east
}

// The left and right ends of a side, for someone who faces it from inside the cell.
pub fn Cell.ends(self, side: Side) -> (Corner, Corner) {
  northwest = Corner { column: @column, row: @row }
  northeast = Corner { column: @column + 1, row: @row }
  southeast = Corner { column: @column + 1, row: @row + 1 }
  southwest = Corner { column: @column, row: @row + 1 }
  match side {
    :north => (northwest, northeast)
    :east => (northeast, southeast)
    :south => (southeast, southwest)
    :west => (southwest, northwest)
  }
}

pub fn Cell.edge(self, side: Side) -> Edge {
  (left, right) = @ends(side)
  match side {
    :north => Edge { start: left, run: :east }
    :east => Edge { start: left, run: :south }
    :south => Edge { start: right, run: :east }
    :west => Edge { start: right, run: :south }
  }
}

// The next cell on that side, or none at the border of a grid that's `width` cells across.
pub fn Cell.neighbor(self, side: Side, width: Width) -> Cell? {
  (column, row) = (@column + side.dx, @row + side.dy)
  if 0 <= column < width and 0 <= row < width { Cell { column, row } } else { none }
}

// How many steps apart two cells would be if there were no hedges.
pub fn Cell.steps_to(self, other: Cell) -> Int {
  (@column - other.column).abs() + (@row - other.row).abs()
}

pub fn cells(width: Width) -> List<Cell> {
  claim every cell: Cell {
    result.has(cell) == (cell.column < width and cell.row < width)
  }

  var all = List<Cell>()
  for row in 0..width {
    for column in 0..width {
      invariant every cell: Cell {
        all.has(cell)
          == (cell.row <= row and cell.column < if cell.row < row { width } else { column })
      }

      all.push(Cell { column, row })
    }
  }

  all
}

// Every edge of the grid, including the border's.
pub fn edges(width: Width) -> List<Edge> {
  var all = List<Edge>()
  for cell in cells(width) {
    all.extend([cell.edge(:north), cell.edge(:west)])
    if cell.column == width - 1 { all.push(cell.edge(:east)) }
    if cell.row == width - 1 { all.push(cell.edge(:south)) }
  }

  all
}

expect edges(3).size == 24 and Set.of(edges(3)).size == 24
