// Where a placement's repeats stand. They're worked out and never listed, as there may be a
// million.
import ./grid { Cell, Coordinate, Extent, Frame, Length, max_stitches }

pub const max_repeats = 1_000_000
pub const max_gap = 1_000_000

pub type Count = Int where 1 <= it <= max_repeats
pub type Gap = Int where 0 <= it <= max_gap

// Which of a placement's repeats is meant. They're numbered from the bottom right, as cells are.
pub data Repeat { up: Count, across: Count }

pub Repeat is Ordered

pub Repeat is Shown {
  fn text(self) -> Text { "[{@up},{@across}]" }
}

// An ordinary placement has this repeat and no other.
pub const first_repeat = Repeat { up: 1, across: 1 }

// The repeats in one direction.
pub data Series { count: Count = 1, gap: Gap = 0 }

// Returns how far a repeat begins from where the first one does.
fn Series.offset(self, length: Length, number: Count) -> Int { (number - 1) * (length + @gap) }

fn Series.span(self, length: Length) -> Int { @offset(length, @count) + length }

fn Series.number_at(self, start: Coordinate, length: Length, position: Int) -> Count? {
  claim every number: Count {
    (result == number)
      == (number <= @count and 0 <= position - start - @offset(length, number) < length)
  }

  if position < start or position >= start + @span(length) { return none }
  (distance, pitch) = (position - start, length + @gap)
  if distance % pitch < length { distance / pitch + 1 } else { none }
}

// Returns the first repeat that doesn't end before row or column 1.
fn Series.first_past_edge(self, start: Coordinate, length: Length) -> Count? {
  claim every number: Count {
    (result is some(first) and first <= number <= @count)
      == (number <= @count and start + @offset(length, number) + length > 1)
  }

  skipped = max(2 - start - length, 0).ceil_div(length + @gap)
  if skipped < @count { skipped + 1 } else { none }
}

pub data Tiling { first: Frame, up: Series = Series {}, across: Series = Series {} }
  where first.row < 1 << 31 and first.column < 1 << 31

pub fn Tiling.is_repeated(self) -> Bool { @up.count > 1 or @across.count > 1 }

pub fn Tiling.has(self, repeat: Repeat) -> Bool {
  repeat.up <= @up.count and repeat.across <= @across.count
}

pub fn Tiling.frame(self, repeat: Repeat) -> Frame {
  Frame {
    ..@first,
    row: @first.row + @up.offset(@first.extent.rows, repeat.up),
    column: @first.column + @across.offset(@first.extent.columns, repeat.across),
  }
}

// Returns none in a gap, and outside all the repeats.
pub fn Tiling.repeat_at(self, cell: Cell) -> Repeat? {
  // So no two repeats overlap.
  claim every repeat: Repeat {
    (result == repeat) == (@has(repeat) and @frame(repeat).covers(cell))
  }

  Repeat {
    up: try @up.number_at(@first.row, @first.extent.rows, cell.row),
    across: try @across.number_at(@first.column, @first.extent.columns, cell.column),
  }
}

pub spec fn Tiling.covers(self, cell: Cell) -> Bool {
  opaque
  @repeat_at(cell) is not none
}

// Returns true if any part of any repeat falls on an outer grid of this size.
pub fn Tiling.touches(self, outer: Extent) -> Bool {
  claim result == any repeat: Repeat { @has(repeat) and @frame(repeat).touches(outer) }

  up = @up.first_past_edge(@first.row, @first.extent.rows) else return false
  across = @across.first_past_edge(@first.column, @first.extent.columns) else return false
  @frame(Repeat { up, across }).touches(outer)
}

pub fn Tiling.spans_too_much(self) -> Bool {
  spec rows = @up.count * @first.extent.rows + (@up.count - 1) * @up.gap
  spec columns = @across.count * @first.extent.columns + (@across.count - 1) * @across.gap
  claim result == (rows * columns > 1_000_000)

  @up.span(@first.extent.rows) > max_stitches / @across.span(@first.extent.columns)
}

// The first repeat is at the corner that was given, and each of the others is a gap on from its
// neighbor. They all have the same size, and are turned the same way.
pub proof fn repeats_stand_a_gap_apart(tiling: Tiling, a: Repeat, b: Repeat) {
  spec near = tiling.frame(a)
  spec far = tiling.frame(b)
  claim tiling.frame(first_repeat) == tiling.first
  claim near == Frame { ..tiling.first, row: near.row, column: near.column }
  claim if b.up == a.up { far.row == near.row }
  claim if b.up == a.up + 1 { far.row == near.row + near.extent.rows + tiling.up.gap }
  claim if b.across == a.across { far.column == near.column }
  claim if b.across == a.across + 1 {
    far.column == near.column + near.extent.columns + tiling.across.gap
  }
}
