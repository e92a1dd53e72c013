import ./edits { Action, new_edit }

const corner = Cell { row: 1, column: 1 }
const single = Extent { rows: 1, columns: 1 }

fn at(time: Int) -> EditId { EditId { time, device: "aino" } }

const dot = MotifId { origin: at(1) }
const link = Link { placement: PlacementId { origin: at(3) }, motif: dot }

// Places a dot in a cuff, and then applies these actions, starting at time 4.
fn after(actions: [Action]) -> Design {
  frame = Frame { row: 1, column: 1, extent: single }
  start: List<Action> = [
    :create("dot", single, Map.of_pairs([(corner, Char('x'))])),
    :create("cuff", single, Map()),
    :place("spot", dot, MotifId { origin: at(2) }, frame),
  ]
  all = start + actions
  Design.of(List.filled_by(all.size, i => new_edit(at(i + 1), all[i])))
}

fn stitch(symbol: Char, time: Int) -> Stitch { Stitch { symbol, source: at(time) } }
fn detach_seeing(seen: Stitch) -> Action { :detach(link, "mine", Map.of_pairs([(corner, seen)])) }

fn Design.made_at(self, time: Int) -> Stitch {
  @motifs[MotifId { origin: at(time) }].stitch(corner)
}

fn Design.spot(self) -> Placement { @placements[link.placement] }

test "a motif's stitches come from its creation until they're set, and the last edit wins" {
  expect after([]).made_at(1) == stitch('x', 1)
  expect after([]).made_at(2) == stitch('.', 2)
  expect after([:set(dot, corner, 'a'), :set(dot, corner, 'b')]).made_at(1) == stitch('b', 5)
}

test "an override outlasts a later motif edit, until it's cleared" {
  overridden = after([:override(link, corner, 'o'), :set(dot, corner, 'a')])
  expect overridden.spot().overrides.get(corner) == stitch('o', 4)
  cleared = after([:override(link, corner, 'o'), :override(link, corner, none)])
  expect cleared.spot().overrides.is_empty()
}

test "a copy ignores unseen edits to the original, whether they sort before it or after" {
  design = after([:set(dot, corner, 'a'), detach_seeing(stitch('x', 1)), :set(dot, corner, 'b')])
  expect design.made_at(5) == stitch('x', 1)
  expect design.spot().motif.origin == at(5)
}

test "overrides that a copy's maker didn't see are set aside" {
  design = after([
    :override(link, corner, 'a'),
    detach_seeing(stitch('x', 1)),
    :override(link, corner, 'b'),
  ])
  expect design.spot().overrides.is_empty()
  expect design.set_aside == [at(4), at(6)]
}

test "an unseen override is set aside even if the copy has the same symbol there" {
  expect after([:override(link, corner, 'x'), detach_seeing(stitch('x', 1))]).set_aside == [at(4)]
}

test "an unseen clear isn't listed, and nor is an override that it took away before the detach" {
  clear = Action.override(link, corner, none)
  design = after([:override(link, corner, 'a'), clear, detach_seeing(stitch('x', 1)), clear])
  expect design.set_aside.is_empty()
}

test "an override that a copy's maker saw becomes part of the copy" {
  design = after([:override(link, corner, 'a'), detach_seeing(stitch('a', 4))])
  expect design.made_at(5) == stitch('a', 4)
  expect design.set_aside.is_empty()
}

test "two detaches of one link both make a copy, and the earlier one takes the placement" {
  design =
    after([detach_seeing(stitch('x', 1)), :set(dot, corner, 'a'), detach_seeing(stitch('a', 5))])
  expect design.made_at(4) == stitch('x', 1)
  expect design.made_at(6) == stitch('a', 5)
  expect design.spot().motif.origin == at(4)
  expect design.set_aside == [at(6)]
}

test "a copy survives the removal of its placement" {
  design = after([:remove(link.placement), detach_seeing(stitch('x', 1))])
  expect design.spot().is_removed
  expect design.made_at(5) == stitch('x', 1)
}
