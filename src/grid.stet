// Positions in a stitch grid, and how a placed grid lines up with the one that holds it.

// As on any knitting chart, row 1 is at the bottom and column 1 is on the right.
pub data Cell { row: Int, column: Int }

pub Cell is Shown {
  fn text(self) -> Text { "{@row},{@column}" }
}

// Lengths and offsets have 32 bits, so that no sum of them overflows.
pub type Length = Int where 1 <= it < 1 << 31
pub type Coordinate = Int where -(1 << 31) < it < 1 << 31

pub data Extent { rows: Length, columns: Length }

pub Extent is Shown {
  fn text(self) -> Text { "{@rows}x{@columns}" }
}

pub fn Extent.has(self, cell: Cell) -> Bool {
  1 <= cell.row <= @rows and 1 <= cell.column <= @columns
}

// The area that a placed grid covers. Its bottom right corner is at `row` and `column` of the outer
// grid, and it may hang over any edge.
pub data Frame {
  row: Coordinate,
  column: Coordinate,
  extent: Extent,
  is_mirrored: Bool = false,  // left to right
  is_flipped: Bool = false,   // top to bottom
}

pub fn Frame.upright(self) -> Frame { Frame { ..self, is_mirrored: false, is_flipped: false } }

pub fn Frame.covers(self, outer: Cell) -> Bool {
  @row <= outer.row < @row + @extent.rows and @column <= outer.column < @column + @extent.columns
}

pub fn Frame.cells(self) -> List<Cell> {
  claim every cell: Cell { result.has(cell) == @covers(cell) }

  var cells = List<Cell>()
  for row in @row..@row + @extent.rows {
    for column in @column..@column + @extent.columns {
      invariant every cell: Cell {
        cells.has(cell) == (@covers(cell) and (cell.row, cell.column) < (row, column))
      }

      cells.push(Cell { row, column })
    }
  }

  cells
}

// Returns true if any of the frame falls on an outer grid of this size.
pub fn Frame.touches(self, outer: Extent) -> Bool {
  claim result == any cell: Cell { outer.has(cell) and @covers(cell) }

  nearest = Cell { row: max(@row, 1), column: max(@column, 1) }
  outer.has(nearest) and @covers(nearest)
}

// Returns the cell of the placed grid that shows at a cell of the outer one.
pub fn Frame.inner_cell(self, outer: Cell) -> Cell {
  require @covers(outer)
  claim @extent.has(result)

  up = outer.row - @row
  left = outer.column - @column
  Cell {
    row: if @is_flipped { @extent.rows - up } else { up + 1 },
    column: if @is_mirrored { @extent.columns - left } else { left + 1 },
  }
}

// However a grid is mirrored, none of its stitches shows twice.
pub proof fn no_cell_shows_twice(frame: Frame, a: Cell, b: Cell) {
  require frame.covers(a), frame.covers(b), a != b
  claim frame.inner_cell(a) != frame.inner_cell(b)
}
