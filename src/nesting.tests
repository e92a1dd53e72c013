import ./sample_edits { motif_id }

test "the link that would close a loop is refused, however long the loop" {
  length = each(1, 2, 3, 40)
  var nesting = Nesting()
  for i in 1..length { expect nesting.link(motif_id(i), motif_id(i + 1)) }
  expect not nesting.link(motif_id(length), motif_id(1))
  expect nesting.contents(motif_id(1)).size == length
  expect nesting.contents(motif_id(length)).size == 1
}

test "a motif may be reached by two routes, or linked twice" {
  var nesting = Nesting()
  for (outer, inner) in [(1, 2), (1, 3), (2, 4), (3, 4), (1, 4), (1, 4)] {
    expect nesting.link(motif_id(outer), motif_id(inner))
  }
}
