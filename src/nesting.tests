import ./edits { EditId }

fn motif(time: Int) -> MotifId { MotifId { origin: EditId { time, device: "aino" } } }

test "the link that would close a loop is refused, however long the loop" {
  length = each(1, 2, 3, 40)
  var nesting = Nesting()
  for i in 1..length { expect nesting.link(motif(i), motif(i + 1)) }
  expect not nesting.link(motif(length), motif(1))
  expect nesting.contents(motif(1)).size == length
  expect nesting.contents(motif(length)).size == 1
}

test "a motif may be reached by two routes, or linked twice" {
  var nesting = Nesting()
  for (outer, inner) in [(1, 2), (1, 3), (2, 4), (3, 4), (1, 4), (1, 4)] {
    expect nesting.link(motif(outer), motif(inner))
  }
}
