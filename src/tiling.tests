const hook = Frame { row: 1, column: 0, extent: Extent { rows: 2, columns: 3 }, is_mirrored: true }

const field = Tiling {
  first: hook,
  up: Series { count: 2, gap: 1 },
  across: Series { count: 3, gap: 2 },
}

test "each repeat is mirrored where it stands, and keeps its number" {
  expect field.frame(first_repeat) == hook
  expect field.frame(Repeat { up: 2, across: 3 }) == Frame { ..hook, row: 4, column: 10 }
}

fn repeat_in_field(row: Int, column: Int) -> Text {
  field.repeat_at(Cell { row, column }).map(repeat => "{repeat}") else "nothing"
}

test repeat_in_field {
  1, 0  => "[1,1]"
  2, 5  => "[1,2]"
  5, 12 => "[2,3]"
  3, 1  => "nothing"
  1, 4  => "nothing"
  1, -3 => "nothing"
  7, 1  => "nothing"
  1, 15 => "nothing"
}

test "a tiling touches a grid just if one of its repeats does" {
  (start, length) = (each(-12..5), each(1, 3))
  series = Series { count: each(1, 3), gap: each(0, 1, 4) }
  square = Extent { rows: 2, columns: 2 }
  first = Frame { row: 1, column: 1, extent: Extent { rows: length, columns: length } }
  starts = List.filled_by(series.count, i => start + i * (length + series.gap))
  expected = starts.any(at => at <= 2 and at + length > 1)
  expect Tiling { first: Frame { ..first, row: start }, up: series }.touches(square) == expected
  expect Tiling { first: Frame { ..first, column: start }, across: series }.touches(square)
    == expected
}

fn is_too_large(length: Length, count: Count, gap: Gap) -> Bool {
  first = Frame { row: 1, column: 1, extent: Extent { rows: length, columns: length } }
  Tiling { first, up: Series { count, gap }, across: Series { count, gap } }.spans_too_much()
}

test is_too_large {
  1, 1000, 0                 => false
  1, 1001, 0                 => true
  2, 2, 996                  => false
  2, 2, 997                  => true
  1000, 1, 1_000_000         => false
  1000, 1_000_000, 1_000_000 => true
}
