import ./edits { Action, Link }
import ./grid { Extent }
import ./history { Seen }
import ./sample_edits { motif_id, numbered, placement_id, single }
import ./tiling { Series, first_repeat }

fn place(inner: Int, outer: Int, across: Series = Series {}) -> Action {
  first = Frame { row: 1, column: 1, extent: single }
  :place("spot", motif_id(inner), motif_id(outer), Tiling { first, across })
}

// Creates the motifs 1, 2 and 3, and then applies these actions, starting at time 4.
fn after(actions: [Action]) -> Design {
  Design.of(numbered(List.filled(3, Action.create("dot", single, Map())) + actions))
}

fn suspended_after(actions: [Action]) -> List<Int> {
  Layout.of(after(actions)).suspended.map(inclusion => inclusion.placement.origin.time)
}

test "only the latest placement of a loop is suspended" {
  expect suspended_after([place(1, 2), place(2, 3), place(3, 1), place(1, 3)]) == [6]
}

test "a suspended placement doesn't get another one suspended" {
  expect suspended_after([place(1, 2), place(2, 1), place(3, 2), place(1, 3)]) == [5]
}

test "removing or detaching another placement of the loop lifts the suspension" {
  link = Link { placement: placement_id(4), motif: motif_id(1) }
  remedy = each(
    Action.remove(placement_id(4), none),
    Action.detach(link, "mine", Map(), Frozen.of(Seen())),
  )
  expect suspended_after([place(1, 2), place(2, 1), remedy]).is_empty()
}

fn on_top(design: Design, column: Int) -> PlacementId? {
  Layout.of(design).top_layer(design, motif_id(3), Cell { row: 1, column })?.placement
}

test "a removed placement uncovers what was under it" {
  design = after([place(1, 3), place(2, 3), :remove(placement_id(5), none)])
  expect on_top(design, 1) == placement_id(4)
}

test "the latest placement that's shown is on top" {
  design = after([place(1, 3), place(2, 3), place(3, 3)])
  expect on_top(design, 1) == placement_id(5)
  expect on_top(design, 2) is none
}

test "neither a gap nor a removed repeat covers anything" {
  design = after([
    place(1, 3, Series { count: 3 }),
    place(2, 3, Series { count: 2, gap: 1 }),
    :remove(placement_id(5), first_repeat),
  ])
  expect on_top(design, each(1, 2)) == placement_id(4)
  expect on_top(design, 3) == placement_id(5)
}

test "a placement nests its motif until its last linked repeat goes" {
  link = Link {
    placement: placement_id(4),
    repeat: Repeat { up: 1, across: 2 },
    motif: motif_id(1),
  }

  (remove, detach) = (
    Action.remove(placement_id(4), first_repeat),
    Action.detach(link, "mine", Map(), Frozen.of(Seen())),
  )
  looped: List<Action> = [place(1, 2, Series { count: 2 }), place(2, 1)]
  expect suspended_after(looped + [each(remove, detach)]) == [5]
  expect suspended_after(looped + [remove, detach]).is_empty()
}

test "a loop suspends the linked repeats, and a detached one stays shown" {
  link = Link { placement: placement_id(5), motif: motif_id(1) }
  design = after([
    place(3, 1),
    place(1, 3, Series { count: 2 }),
    :detach(link, "mine", Map(), Frozen.of(Seen())),
  ])
  expect on_top(design, 1) == placement_id(5)
  expect on_top(design, 2) is none
}
