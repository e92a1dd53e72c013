const frame = Frame { row: 3, column: 5, extent: Extent { rows: 2, columns: 3 } }

test "a frame covers its own area and no more" {
  row = each(0..8)
  column = each(0..10)
  expect frame.covers(Cell { row, column }) == (row is 3 | 4 and column is 5..=7)
}

test "mirroring and flipping choose which corner shows at the bottom right" {
  corner = Cell { row: 3, column: 5 }
  expect "{frame.inner_cell(corner)}" == "1,1"
  expect "{Frame { ..frame, is_mirrored: true }.inner_cell(corner)}" == "1,3"
  expect "{Frame { ..frame, is_flipped: true }.inner_cell(corner)}" == "2,1"
  expect "{Frame { ..frame, is_mirrored: true, is_flipped: true }.inner_cell(corner)}" == "2,3"
}

test "a frame touches a grid if one stitch falls on it" {
  expect frame.touches(Extent { rows: 3, columns: 5 })
  expect not frame.touches(Extent { rows: 2, columns: 5 })
  expect Frame { ..frame, column: -1 }.touches(Extent { rows: 3, columns: 5 })
  expect not Frame { ..frame, column: -2 }.touches(Extent { rows: 3, columns: 5 })
}
