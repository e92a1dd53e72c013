// Positions in a stitch grid, and how a placed grid lines up with the one that holds it.

// As on any knitting chart, row 1 is at the bottom and column 1 is on the right.
pub data Cell { row: Int, column: Int }

pub Cell is Shown {
  fn text(self) -> Text { "{@row},{@column}" }
}

// Lengths and offsets have 32 bits, so that no sum of them overflows.
pub type Length = Int where 1 <= it < 1 << 31
pub type Coordinate = Int where -(1 << 31) < it < 1 << 31

// A repeat's corner may be up to a million lengths from the one that a member gave.
type Corner = Int where -(1 << 31) < it < 1 << 52

pub const max_stitches = 1_000_000

pub data Extent { rows: Length, columns: Length } where rows * columns <= max_stitches

pub Extent is Shown {
  fn text(self) -> Text { "{@rows}x{@columns}" }
}

pub fn Extent.has(self, cell: Cell) -> Bool {
  1 <= cell.row <= @rows and 1 <= cell.column <= @columns
}

// The area that a placed grid covers. Its bottom right corner is at `row` and `column` of the outer
// grid, and it may hang over any edge.
pub data Frame {
  row: Corner,
  column: Corner,
  extent: Extent,
  is_mirrored: Bool = false,  // left to right
  is_flipped: Bool = false,   // top to bottom
}

pub fn Frame.upright(self) -> Frame {
  claim not result.is_mirrored and not result.is_flipped
  claim every cell: Cell { result.covers(cell) == @covers(cell) }

  Frame { ..self, is_mirrored: false, is_flipped: false }
}

pub fn Frame.covers(self, outer: Cell) -> Bool {
  @row <= outer.row < @row + @extent.rows and @column <= outer.column < @column + @extent.columns
}

pub fn Frame.cells(self) -> List<Cell> {
  claim every cell: Cell { result.has(cell) == @covers(cell) }

  var cells = List<Cell>()
  for row in @row..@row + @extent.rows {
    for column in @column..@column + @extent.columns {
      invariant every cell: Cell {
        cells.has(cell) == (@covers(cell) and (cell.row, cell.column) < (row, column))
      }

      cells.push(Cell { row, column })
    }
  }

  cells
}

// Returns true if any of the frame falls on an outer grid of this size.
pub fn Frame.touches(self, outer: Extent) -> Bool {
  claim result == any cell: Cell { outer.has(cell) and @covers(cell) }

  nearest = Cell { row: max(@row, 1), column: max(@column, 1) }
  outer.has(nearest) and @covers(nearest)
}

// Returns the cell of the placed grid that shows at a cell of the outer one.
pub fn Frame.inner_cell(self, outer: Cell) -> Cell {
  require @covers(outer)
  claim @extent.has(result)

  up = outer.row - @row
  left = outer.column - @column
  Cell {
    row: if @is_flipped { @extent.rows - up } else { up + 1 },
    column: if @is_mirrored { @extent.columns - left } else { left + 1 },
  }
}

// However a grid is mirrored, none of its stitches shows twice.
pub proof fn no_cell_shows_twice(frame: Frame, a: Cell, b: Cell) {
  require frame.covers(a), frame.covers(b), a != b
  claim frame.inner_cell(a) != frame.inner_cell(b)
}

// Nor is any left out.
pub proof fn every_cell_shows(frame: Frame, inner: Cell) {
  require frame.extent.has(inner)
  claim any outer: Cell { frame.covers(outer) and frame.inner_cell(outer) == inner }

  up = if frame.is_flipped { frame.extent.rows - inner.row } else { inner.row - 1 }
  left = if frame.is_mirrored { frame.extent.columns - inner.column } else { inner.column - 1 }
  outer = Cell { row: frame.row + up, column: frame.column + left }
  prove frame.covers(outer) and frame.inner_cell(outer) == inner
}

// A placed grid begins at the corner that it was given.
pub proof fn starts_at_its_corner(frame: Frame, cell: Cell) {
  claim frame.covers(Cell { row: frame.row, column: frame.column })
  claim if frame.covers(cell) { cell.row >= frame.row and cell.column >= frame.column }
}

// Flipping reverses the order of the rows, mirroring that of the columns, and nothing else does.
pub proof fn turns_the_right_way(frame: Frame, a: Cell, b: Cell) {
  require frame.covers(a), frame.covers(b)
  claim frame.inner_cell(b).row - frame.inner_cell(a).row
    == if frame.is_flipped { a.row - b.row } else { b.row - a.row }
  claim frame.inner_cell(b).column - frame.inner_cell(a).column
    == if frame.is_mirrored { a.column - b.column } else { b.column - a.column }
}
