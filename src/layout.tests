import ./edits { Action, EditId, Link, new_edit }
import ./grid { Extent }
import ./history { Seen }
import ./tiling { Tiling }

const single = Extent { rows: 1, columns: 1 }

fn at(time: Int) -> EditId { EditId { time, device: "aino" } }
fn motif(time: Int) -> MotifId { MotifId { origin: at(time) } }
fn placement(time: Int) -> PlacementId { PlacementId { origin: at(time) } }

fn place(inner: Int, outer: Int) -> Action {
  :place("spot", motif(inner), motif(outer), Tiling {
    first: Frame { row: 1, column: 1, extent: single },
  })
}

// Creates the motifs 1, 2 and 3, and then applies these actions, starting at time 4.
fn after(actions: [Action]) -> Layout {
  all = List.filled(3, Action.create("dot", single, Map())) + actions
  Layout.of(Design.of(List.filled_by(all.size, i => new_edit(at(i + 1), all[i]))))
}

fn suspended_after(actions: [Action]) -> List<Int> {
  after(actions).suspended.map(id => id.origin.time)
}

test "only the latest placement of a loop is suspended" {
  expect suspended_after([place(1, 2), place(2, 3), place(3, 1), place(1, 3)]) == [6]
}

test "a suspended placement doesn't get another one suspended" {
  expect suspended_after([place(1, 2), place(2, 1), place(3, 2), place(1, 3)]) == [5]
}

test "removing or detaching another placement of the loop lifts the suspension" {
  link = Link { placement: placement(4), motif: motif(1) }
  remedy =
    each(Action.remove(placement(4), none), Action.detach(link, "mine", Map(), Frozen.of(Seen())))
  expect suspended_after([place(1, 2), place(2, 1), remedy]).is_empty()
}

test "a removed placement uncovers what was under it" {
  layout = after([place(1, 3), place(2, 3), :remove(placement(5), none)])
  expect layout.top_layer(motif(3), Cell { row: 1, column: 1 })?.placement == placement(4)
}

test "the latest placement that's shown is on top" {
  layout = after([place(1, 3), place(2, 3), place(3, 3)])
  expect layout.top_layer(motif(3), Cell { row: 1, column: 1 })?.placement == placement(5)
  expect layout.top_layer(motif(3), Cell { row: 1, column: 2 }) is none
}
