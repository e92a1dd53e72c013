// The merge rules. A design is what a history comes to when its edits are applied in order, so it
// depends on nothing but which edits are held.
import ./edits {
  Action, Edit, EditId, Link, MotifId, PlacementId, Stitch, are_grounded, is_grounded,
  is_oldest_first, makes_motif, makes_placement,
}
import ./grid { Cell, Extent, Frame }

const blank: Char = '.'

pub data Motif {
  id: MotifId,
  name: Text,
  extent: Extent,
  stitches: Map<Cell, Stitch>,
  copied_from: PlacementId? = none,
}

// Returns the motif's own stitch, whatever may be placed over it.
pub fn Motif.stitch(self, cell: Cell) -> Stitch {
  @stitches.get(cell) else Stitch { symbol: blank, source: @id.origin }
}

pub data Placement {
  id: PlacementId,
  name: Text,
  motif: MotifId,
  parent: MotifId,
  frame: Frame,
  overrides: Map<Cell, Stitch> = Map(),  // by the parent's cells
  is_removed: Bool = false,
}

pub fn Placement.link(self) -> Link { Link { placement: @id, motif: @motif } }

pub type Design {
  pub readonly motifs: Map<MotifId, Motif> = Map(),
  pub readonly placements: Map<PlacementId, Placement> = Map(),  // oldest first
  // Overrides and detaches that missed their placement, because someone who hadn't seen them
  // detached it.
  pub readonly set_aside: List<EditId> = [],
}
  claim every id, motif in @motifs { motif.id == id }
  claim every id, placement in @placements { placement.id == id }
  claim @placements.entry_list().strictly_sorted((a, b) => a.key.origin < b.key.origin)
  claim every _, placement in @placements {
    @motifs.has(placement.motif)
      and @motifs.has(placement.parent)
      and every cell, _ in placement.overrides { placement.frame.covers(cell) }
  }

// The design has all that the action names.
pub spec fn Design.can_apply(self, action: Action) -> Bool {
  match action {
    :create(_, _, _) => true
    :set(motif, _, _) => @motifs.has(motif)
    :place(_, motif, parent, _) => @motifs.has(motif) and @motifs.has(parent)
    :remove(placement) => @placements.has(placement)
    :override(link, cell, _) => @covers(link.placement, cell)
    :detach(link, _, _) => @placements.has(link.placement)
  }
}

spec fn Design.covers(self, id: PlacementId, cell: Cell) -> Bool {
  @placements.get(id) is some(placement) and placement.frame.covers(cell)
}

// The design has the motifs and placements that these edits make, and no others.
pub spec fn Design.is_made_by(self, changes: [Edit]) -> Bool {
  (every id: MotifId { @motifs.has(id) == makes_motif(changes, id) }) and every id: PlacementId {
    @placements.has(id) == makes_placement(changes, id, none)
      and every cell: Cell { @covers(id, cell) == makes_placement(changes, id, cell) }
  }
}

// The stitch that an edit gives a cell of a motif, if it makes that motif or sets that cell.
spec fn stitch_from(change: Edit, motif: MotifId, cell: Cell) -> Stitch? {
  source = change.id
  match change.action {
    :create(_, _, symbols) if source == motif.origin => Stitch {
      symbol: symbols.get(cell) else blank,
      source,
    }
    :detach(_, _, stitches) if source == motif.origin => stitches.get(cell)
      else Stitch { symbol: blank, source }
    :set(target, target_cell, symbol) if target == motif and target_cell == cell => Stitch {
      symbol,
      source,
    }
    else => none
  }
}

spec fn latest_stitch(changes: [Edit], motif: MotifId, cell: Cell) -> Stitch? {
  last = changes.last() else return none
  stitch_from(last, motif, cell) else latest_stitch(changes[..changes.size - 1], motif, cell)
}

// Returns the latest override that was made through this link, unless it has been cleared.
spec fn latest_override(changes: [Edit], link: Link, cell: Cell) -> Stitch? {
  claim if result is not none {
    any change in changes { change.action is :override(target, _, _) and target == link }
  }

  last = changes.last() else return none
  if last.action is :override(target, target_cell, wanted)
      and target == link
      and target_cell == cell {
    return Stitch { symbol: try wanted, source: last.id }
  }

  latest_override(changes[..changes.size - 1], link, cell)
}

// Each placement has just the overrides that were made for the motif or the copy that it shows.
spec fn Design.has_overrides_from(self, changes: [Edit]) -> Bool {
  every _, placement in @placements {
    every cell: Cell {
      placement.overrides.get(cell) == latest_override(changes, placement.link(), cell)
    }
  }
}

// The placement that an edit made is as its maker put it, until someone removes or detaches it.
spec fn Design.keeps_placement_from(self, change: Edit, changes: [Edit]) -> Bool {
  id = PlacementId { origin: change.id }
  if change.action is :place(_, motif, parent, frame) {
    is_detached = any other in changes {
      other.action is :detach(link, _, _) and link == Link { placement: id, motif }
    }

    @placements.get(id) is some(placement)
      and placement.parent == parent
      and placement.is_removed
        == (any other in changes { other.action is :remove(target) and target == id })
      and if is_detached {
        placement.frame == frame.upright()
          and placement.motif.origin > change.id
          and @motifs.get(placement.motif)?.copied_from == id
      } else {
        placement.frame == frame and placement.motif == motif
      }
  }
}

// The copy that a detach made has the size of its placement.
spec fn Design.has_copy_from(self, change: Edit) -> Bool {
  if change.action is :detach(link, _, _) {
    @motifs.get(MotifId { origin: change.id }) is some(motif)
      and @placements.get(link.placement)?.frame.extent == motif.extent
  }
}

// The copy that a detach made still has each stitch that its maker sent, unless one of the changes
// sets that stitch on the copy itself.
spec fn Design.keeps_copy_from(self, change: Edit, changes: [Edit]) -> Bool {
  id = MotifId { origin: change.id }
  if change.action is :detach(_, _, stitches) {
    every cell, sent in stitches {
      @motifs.get(id)?.stitch(cell) == sent or any other in changes {
        other.action is :set(motif, target, _) and motif == id and target == cell
      }
    }
  }
}

// An edit can only name what its maker held, so all that it names comes earlier in `changes`.
pub fn Design.of(changes: [Edit]) -> Design {
  proved require is_oldest_first(changes) and are_grounded(changes)
  claim never panics
  claim result.is_made_by(changes)
  claim result.has_overrides_from(changes)
  claim every change in changes { result.keeps_placement_from(change, changes) }
  claim every change in changes {
    result.has_copy_from(change) and result.keeps_copy_from(change, changes)
  }

  claim every motif: MotifId {
    every cell: Cell {
      result.motifs.get(motif)?.stitch(cell) == latest_stitch(changes, motif, cell)
    }
  }

  var design = Design {}
  for at, change in changes {
    invariant every id, _ in design.placements { at > 0 and id.origin <= changes[at - 1].id }
    invariant every id, _ in design.motifs { at > 0 and id.origin <= changes[at - 1].id }
    invariant design.is_made_by(changes[..at])
    invariant design.has_overrides_from(changes[..at])
    invariant every done in changes[..at] { design.keeps_placement_from(done, changes[..at]) }
    invariant every done in changes[..at] { design.has_copy_from(done) }
    invariant every done in changes[..at] { design.keeps_copy_from(done, changes) }
    invariant every motif: MotifId {
      every cell: Cell {
        design.motifs.get(motif)?.stitch(cell) == latest_stitch(changes[..at], motif, cell)
      }
    }

    prove is_grounded(change, changes[..at])
    design.apply(change)
  }

  design
}

spec fn Design.has_link(self, link: Link) -> Bool {
  @placements.get(link.placement)?.link() == link
}

spec fn is_addressed_to(change: Edit, motif: MotifId) -> Bool {
  change.id == motif.origin or (change.action is :set(target, _, _) and target == motif)
}

// What one edit does to a placement that was already there.
spec fn is_after(before: Placement, change: Edit, after: Placement) -> Bool {
  match change.action {
    :remove(id) if id == before.id => identical(after, Placement { ..before, is_removed: true })
    :override(link, cell, wanted) if link == before.link() => identical(after, Placement {
      ..before,
      overrides: after.overrides,
    })
      and every other: Cell {
        after.overrides.get(other)
          == if other == cell {
            wanted.map(symbol => Stitch { symbol, source: change.id })
          } else {
            before.overrides.get(other)
          }
      }
    :detach(link, _, _) if link == before.link() => after.overrides.is_empty()
      and identical(after, Placement {
        ..before,
        motif: MotifId { origin: change.id },
        frame: before.frame.upright(),
        overrides: after.overrides,
      })
    else => identical(after, before)
  }
}

pub fn Design.apply(edit self, change: Edit) {
  proved require every id, _ in @placements { id.origin < change.id }
  proved require @can_apply(change.action)

  // Nothing is made but what the edit makes, and no placement moves.
  claim every id: MotifId {
    @motifs.has(id) == ((old @motifs).has(id) or makes_motif([change], id))
  }

  claim every id: PlacementId {
    @placements.has(id) == ((old @placements).has(id) or makes_placement([change], id, none))
      and every cell: Cell {
        @covers(id, cell) == ((old self).covers(id, cell) or makes_placement([change], id, cell))
      }
  }

  // A stitch edit is stored in its motif, and leaves every override as it was.
  claim if change.action is :set(motif, cell, symbol) {
    @motifs[motif].stitch(cell) == Stitch { symbol, source: change.id }
      and identical(@placements, old @placements)
  }

  // A copy starts with the stitches that its maker sent, whatever this device holds.
  claim if change.action is :detach(_, _, stitches) {
    identical(@motifs[MotifId { origin: change.id }].stitches, stitches)
  }

  // The first detach of a link leaves the placement showing the copy just as it is.
  claim if change.action is :detach(link, _, _) and (old self).has_link(link) {
    detached = @placements[link.placement]
    detached.motif.origin == change.id
      and detached.overrides.is_empty()
      and detached.frame == (old @placements)[link.placement].frame.upright()
  }

  // After that, no override or detach that was meant for the original reaches the placement.
  claim if change.action is :override(link, _, _) | :detach(link, _, _) {
    (old self).has_link(link) or identical(@placements, old @placements)
  }

  // No motif, and so no copy, is changed by an edit that was meant for anything else.
  claim every id, motif in old @motifs {
    is_addressed_to(change, id) or (@motifs.has(id) and identical(@motifs[id], motif))
  }

  claim every motif: MotifId {
    every cell: Cell {
      @motifs.get(motif)?.stitch(cell)
        == (stitch_from(change, motif, cell) else (old @motifs).get(motif)?.stitch(cell))
    }
  }

  claim every id, before in old @placements {
    @placements.get(id) is some(after) and is_after(before, change, after)
  }

  claim if change.action is :place(name, motif, parent, frame) {
    id = PlacementId { origin: change.id }
    identical(@placements[id], Placement { id, name, motif, parent, frame })
  }

  claim if change.action is :detach(link, _, _) {
    @motifs[MotifId { origin: change.id }].copied_from == link.placement
  }

  claim every id, motif in old @motifs {
    id.origin == change.id or @motifs[id].copied_from == motif.copied_from
  }

  // No size ever changes.
  claim @has_copy_from(change)
  claim every id, motif in old @motifs {
    id.origin == change.id or @motifs.get(id)?.extent == motif.extent
  }

  claim every id, placement in old @placements {
    @placements.get(id)?.frame.extent == placement.frame.extent
  }

  source = change.id
  match change.action {
    :create(name, extent, symbols) => {
      id = MotifId { origin: source }
      var stitches = Map<Cell, Stitch>()
      for cell, symbol in symbols {
        invariant every other: Cell {
          stitches.get(other)
            == if _rest.has(other) {
              none
            } else {
              symbols.get(other).map(given => Stitch { symbol: given, source })
            }
        }

        stitches[cell] = Stitch { symbol, source }
      }

      @motifs[id] = Motif { id, name, extent, stitches }
    }
    :set(motif, cell, symbol) => @motifs[motif].stitches[cell] = Stitch { symbol, source }
    :place(name, motif, parent, frame) => {
      id = PlacementId { origin: source }
      @placements[id] = Placement { id, name, motif, parent, frame }
    }
    :remove(placement) => @placements[placement].is_removed = true
    :override(link, cell, symbol) => @override(source, link, cell, symbol)
    :detach(link, name, stitches) => @detach(source, link, name, stitches)
  }
}

fn Design.override(edit self, source: EditId, link: Link, cell: Cell, wanted: Char?) {
  proved require @covers(link.placement, cell)

  edit placement = @placements[link.placement]
  if placement.link() != link {
    if wanted is not none { @set_aside.push(source) }
  } else if wanted is some(symbol) {
    placement.overrides[cell] = Stitch { symbol, source }
  } else {
    _ = placement.overrides.swap_remove(cell)
  }
}

fn Design.detach(edit self, source: EditId, link: Link, name: Str, stitches: Map<Cell, Stitch>) {
  edit placement = @placements[link.placement]
  id = MotifId { origin: source }
  extent = placement.frame.extent

  // The copy is made even if another one has already taken the placement.
  @motifs[id] = Motif { id, name, extent, stitches, copied_from: link.placement }
  if placement.link() != link {
    @set_aside.push(source)
    return
  }

  // The copy was taken as it looked, so its mirroring and overrides are already in its stitches.
  placement.motif = id
  placement.frame = placement.frame.upright()
  for cell, override in placement.overrides {
    if stitches.get(placement.frame.inner_cell(cell)) != override {
      @set_aside.push(override.source)
    }
  }

  placement.overrides.clear()
}
