import ./history { Seen }
import ./sample_edits { at, motif_id, numbered, placement_id, single }
import ./set_aside { is_set_aside }
import ./tiling { Series, first_repeat }

const corner = Cell { row: 1, column: 1 }

const dot = motif_id(1)
const link = Link { placement: placement_id(3), motif: dot }

// A dot is repeated twice in a cuff, and these actions follow, starting at time 4.
fn edits_with(actions: [Action]) -> List<Edit> {
  frame = Frame { row: 1, column: 1, extent: single }
  start: List<Action> = [
    :create("dot", single, Map.of_pairs([(corner, Char('x'))])),
    :create("cuff", single, Map()),
    :place("spot", dot, motif_id(2), Tiling { first: frame, across: Series { count: 2 } }),
  ]
  numbered(start + actions)
}

fn after(actions: [Action]) -> Design { Design.of(edits_with(actions)) }

// Returns the times of the edits that are set aside.
fn set_aside(actions: [Action]) -> List<Int> {
  design = after(actions)
  edits_with(actions).filter(change => is_set_aside(design, change)).map(change => change.id.time)
}

fn stitch(symbol: Char, time: Int) -> Stitch { Stitch { symbol, source: at(time) } }

// Its maker held the edits up to that time, and saw this stitch.
fn detach_seeing(shown: Stitch, held_until: Int = 3) -> Action {
  var seen = Seen()
  seen.add(at(held_until))
  :detach(link, "mine", Map.of_pairs([(corner, shown)]), Frozen.of(seen))
}

fn Design.made_at(self, time: Int) -> Stitch { @motifs[motif_id(time)].stitch(corner) }

fn Design.spot(self) -> Placement { @placements[link.placement] }

test "a motif's stitches come from its creation until they're set, and the last edit wins" {
  expect after([]).made_at(1) == stitch('x', 1)
  expect after([]).made_at(2) == stitch('.', 2)
  expect after([:set(dot, corner, 'a'), :set(dot, corner, 'b')]).made_at(1) == stitch('b', 5)
}

test "an override outlasts a later motif edit, until it's cleared" {
  overridden = after([:override(link, corner, 'o'), :set(dot, corner, 'a')])
  expect overridden.spot().override_at(first_repeat, corner) == stitch('o', 4)
  cleared = after([:override(link, corner, 'o'), :override(link, corner, none)])
  expect cleared.spot().override_at(first_repeat, corner) is none
}

test "a copy ignores unseen edits to the original, whether they sort before it or after" {
  design = after([:set(dot, corner, 'a'), detach_seeing(stitch('x', 1)), :set(dot, corner, 'b')])
  expect design.made_at(5) == stitch('x', 1)
  expect design.spot().motif_at(first_repeat).origin == at(5)
}

test "overrides that a copy's maker didn't see are set aside" {
  actions: List<Action> = [
    :override(link, corner, 'a'),
    detach_seeing(stitch('x', 1)),
    :override(link, corner, 'b'),
  ]
  expect after(actions).spot().override_at(first_repeat, corner) is none
  expect set_aside(actions) == [4, 6]
}

test "an unseen override is set aside even if the copy has the same symbol there" {
  expect set_aside([:override(link, corner, 'x'), detach_seeing(stitch('x', 1))]) == [4]
}

test "unseen clears are set aside, and so is an unseen override that one took away" {
  clear = Action.override(link, corner, none)
  expect set_aside([:override(link, corner, 'a'), clear, detach_seeing(stitch('x', 1)), clear])
    == [4, 5, 7]
}

test "an override and a clear that a copy's maker held aren't set aside, though neither shows" {
  detach = detach_seeing(stitch('x', 1), held_until: 5)
  expect set_aside([:override(link, corner, 'a'), :override(link, corner, none), detach]).is_empty()
}

test "a removal neither adds to what's set aside nor takes from it" {
  (override, remove) = (Action.override(link, corner, 'a'), Action.remove(link.placement, none))
  expect set_aside([remove, override]).is_empty()
  expect set_aside([remove, override, detach_seeing(stitch('x', 1))]) == [5]
  expect set_aside([override, detach_seeing(stitch('x', 1)), remove]) == [4]
}

test "an override that a copy's maker saw becomes part of the copy" {
  actions: List<Action> = [
    :override(link, corner, 'a'),
    detach_seeing(stitch('a', 4), held_until: 4),
  ]
  expect after(actions).made_at(5) == stitch('a', 4)
  expect set_aside(actions).is_empty()
}

test "two detaches of one link both make a copy, and the earlier one takes the placement" {
  actions: List<Action> = [
    detach_seeing(stitch('x', 1)),
    :set(dot, corner, 'a'),
    detach_seeing(stitch('a', 5)),
  ]
  design = after(actions)
  expect design.made_at(4) == stitch('x', 1)
  expect design.made_at(6) == stitch('a', 5)
  expect design.spot().motif_at(first_repeat).origin == at(4)
  expect set_aside(actions) == [6]
}

test "a copy survives the removal of its placement" {
  design = after([:remove(link.placement, none), detach_seeing(stitch('x', 1))])
  expect design.spot().is_removed
  expect design.made_at(5) == stitch('x', 1)
}

const neighbor = Link { ..link, repeat: Repeat { up: 1, across: 2 } }
const next_cell = Cell { row: 1, column: 2 }

test "detaching or removing one repeat leaves its neighbor linked and overridden" {
  change = each(detach_seeing(stitch('x', 1)), Action.remove(link.placement, first_repeat))
  actions: List<Action> = [:override(neighbor, next_cell, 'a'), change]
  spot = after(actions).spot()
  expect spot.has(first_repeat) == (change is :detach(_, _, _, _))
  expect spot.has(neighbor.repeat) and spot.link(neighbor.repeat) == neighbor
  expect spot.override_at(neighbor.repeat, next_cell) == stitch('a', 4)
  expect set_aside(actions).is_empty()
}

test "detaches of different repeats don't compete" {
  actions: List<Action> = [
    detach_seeing(stitch('x', 1)),
    :detach(neighbor, "yours", Map(), Frozen.of(Seen())),
  ]
  expect after(actions).spot().motif_at(first_repeat).origin == at(4)
  expect after(actions).spot().motif_at(neighbor.repeat).origin == at(5)
  expect set_aside(actions).is_empty()
}

fn recolour(old_symbol: Char, new_symbol: Char, within: MotifId? = none) -> Action {
  :recolour(Recolouring { old_symbol, new_symbol, within })
}

test "a recolour changes what has its colour at that point, and nothing else" {
  expect after([recolour('x', 'o')]).made_at(1) == stitch('o', 4)
  expect after([recolour('x', 'o')]).made_at(2) == stitch('.', 2)
  expect after([recolour('.', 'o')]).made_at(2) == stitch('o', 4)
  expect after([recolour('o', 'x')]).made_at(1) == stitch('x', 1)
  expect after([:set(dot, corner, 'a'), recolour('a', 'o')]).made_at(1) == stitch('o', 5)
  expect after([:set(dot, corner, 'a'), recolour('x', 'o')]).made_at(1) == stitch('a', 4)
  expect after([recolour('x', 'o'), :set(dot, corner, 'x')]).made_at(1) == stitch('x', 5)
}

test "each recolour goes on from the one before" {
  expect after([recolour('x', 'o'), recolour('o', 'v')]).made_at(1) == stitch('v', 5)
  expect after([recolour('o', 'v'), recolour('x', 'o')]).made_at(1) == stitch('o', 5)
  expect after([recolour('x', 'o'), recolour('x', 'v')]).made_at(1) == stitch('o', 4)
  there_and_back = after([recolour('x', 'o'), recolour('o', 'x'), recolour('x', 'v')])
  expect there_and_back.made_at(1) == stitch('v', 6)
}

test "an override is recoloured with the motif that holds its placement, and can still be cleared" {
  override = Action.override(link, corner, 'x')
  reaching = each(recolour('x', 'o'), recolour('x', 'o', motif_id(2)))
  expect after([override, reaching]).spot().override_at(first_repeat, corner) == stitch('o', 5)
  cleared = after([override, reaching, :override(link, corner, none)])
  expect cleared.spot().override_at(first_repeat, corner) is none
  elsewhere = after([override, recolour('x', 'o', dot)])
  expect elsewhere.spot().override_at(first_repeat, corner) == stitch('x', 4)
}

test "a copy keeps what its maker saw, unless a recolour names it" {
  (detach, mine) = (detach_seeing(stitch('x', 1)), motif_id(4))
  other = each(recolour('x', 'o'), recolour('x', 'o', dot))
  expect after([detach, other]).made_at(4) == stitch('x', 1)
  expect after([other, detach]).made_at(5) == stitch('x', 1)
  expect set_aside([other, detach]).is_empty()
  expect after([detach, recolour('x', 'o', mine)]).made_at(4) == stitch('o', 5)
  expect after([detach, other, recolour('x', 'v', mine)]).made_at(4) == stitch('v', 6)
}

test "a stitch that was changed on the copy itself is recoloured with the whole design" {
  (detach, mine) = (detach_seeing(stitch('x', 1)), motif_id(4))
  change = each(Action.set(mine, corner, 'a'), recolour('x', 'a', mine))
  expect after([detach, change, recolour('a', 'o')]).made_at(4) == stitch('o', 6)
}
