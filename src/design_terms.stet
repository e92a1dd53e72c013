// The terms in which the merge rules are claimed. None of this is built into the program.
part of design

// --- Which motifs and placements there are ---

// The design has all that the action names.
pub spec fn Design.can_apply(self, action: Action) -> Bool {
  match action {
    :create(_, _, _) => true
    :set(motif, _, _) => @motifs.has(motif)
    :place(_, motif, parent, _) => @motifs.has(motif) and @motifs.has(parent)
    :remove(placement, _) => @placements.has(placement)
    :override(link, cell, _) => @covers(link.placement, cell)
    :detach(link, _, _, _) => @placements.has(link.placement)
    :recolour(recolouring) => if recolouring.within is some(motif) { @motifs.has(motif) }
  }
}

spec fn Design.covers(self, id: PlacementId, cell: Cell) -> Bool {
  @placements.get(id) is some(placement) and placement.tiling.covers(cell)
}

// The design has the motifs and placements that these edits make, and no others.
pub spec fn Design.is_made_by(self, changes: [Edit]) -> Bool {
  (every id: MotifId { @motifs.has(id) == makes_motif(changes, id) }) and every id: PlacementId {
    @placements.has(id) == makes_placement(changes, id, none)
      and every cell: Cell { @covers(id, cell) == makes_placement(changes, id, cell) }
  }
}

// The design has the motifs and placements that it had before, in the same places, and any that
// this edit makes.
spec fn Design.has_gained_just(self, before: Design, change: Edit) -> Bool {
  (every id: MotifId {
    @motifs.has(id) == (before.motifs.has(id) or makes_motif([change], id))
  })
    and every id: PlacementId {
      @placements.has(id) == (before.placements.has(id) or makes_placement([change], id, none))
        and every cell: Cell {
          @covers(id, cell) == (before.covers(id, cell) or makes_placement([change], id, cell))
        }
    }
}

// Returns the placement that was detached, if the motif is a copy.
spec fn Motif.copied_from(self) -> PlacementId? {
  if @made_by.action is :detach(link, _, _, _) { link.placement } else { none }
}

// A new motif has the size that its maker gave it, and a copy has the size of its placement.
spec fn Design.has_motif_from(self, change: Edit) -> Bool {
  made = @motifs.get(MotifId { origin: change.id })
  match change.action {
    :create(name, extent, _) => made is some(motif)
      and identical(motif.made_by, change)
      and motif.name == name
      and motif.extent == extent
    :detach(link, name, _, _) => made is some(motif)
      and identical(motif.made_by, change)
      and motif.name == name
      and motif.extent == @placements.get(link.placement)?.tiling.first.extent
    else => true
  }
}

// A placement is later than its parent, and earlier than the copies that are detached from it.
pub spec fn Design.is_in_order(self) -> Bool {
  every id, placement in @placements {
    placement.parent.origin < id.origin and every repeat: Repeat {
      if placement.copy_at(repeat) is some(detached) { id.origin < detached.origin }
    }
  }
}

// --- A motif's own stitches ---

// One of a motif's own stitches, and whether it's still the one that a detach put there.
spec data OwnStitch { stitch: Stitch, is_as_copied: Bool }

spec fn Motif.own_stitch(self, cell: Cell) -> OwnStitch {
  is_changed = @edited.has(cell) or @recoloured.has(@original_stitch(cell).symbol)
  OwnStitch { stitch: @stitch(cell), is_as_copied: @copied_from() is not none and not is_changed }
}

spec fn Motif.differs_only_in_stitches(self, before: Motif) -> Bool {
  identical(self, Motif { ..before, edited: @edited, recoloured: @recoloured })
}

// The stitch that an edit gives a cell of a motif, if it makes that motif or sets that cell.
spec fn stitch_from(change: Edit, motif: MotifId, cell: Cell) -> Stitch? {
  source = change.id
  match change.action {
    :create(_, _, symbols) if source == motif.origin => Stitch {
      symbol: symbols.get(cell) else blank,
      source,
    }
    :detach(_, _, stitches, _) if source == motif.origin => stitches.get(cell)
      else Stitch { symbol: blank, source }
    :set(target, target_cell, symbol) if target == motif and target_cell == cell => Stitch {
      symbol,
      source,
    }
    else => none
  }
}

spec fn stitch_after(before: OwnStitch?, change: Edit, motif: MotifId, cell: Cell) -> OwnStitch? {
  if stitch_from(change, motif, cell) is some(given) {
    return OwnStitch { stitch: given, is_as_copied: change.action is :detach(_, _, _, _) }
  }

  :recolour(recolouring) = change.action else return before
  before?.recoloured(motif, change.id, recolouring)
}

spec fn latest_stitch(changes: [Edit], motif: MotifId, cell: Cell) -> OwnStitch? {
  last = changes.last() else return none
  stitch_after(latest_stitch(changes[..changes.size - 1], motif, cell), last, motif, cell)
}

spec fn is_addressed_to(change: Edit, motif: MotifId) -> Bool {
  change.id == motif.origin or match change.action {
    :set(target, _, _) => target == motif
    :recolour(recolouring) => recolouring.within is none or recolouring.within == motif
    else => false
  }
}

// The copy that a detach made still has each stitch that its maker sent, unless one of the changes
// names the copy itself, and sets that stitch or recolours its symbol.
spec fn Design.keeps_copy_from(self, change: Edit, changes: [Edit]) -> Bool {
  id = MotifId { origin: change.id }
  if change.action is :detach(_, _, stitches, _) {
    every cell, sent in stitches {
      kept = OwnStitch { stitch: sent, is_as_copied: true }
      @motifs.get(id)?.own_stitch(cell) == kept or any other in changes {
        match other.action {
          :set(motif, target, _) => motif == id and target == cell
          :recolour(recolouring) =>
            recolouring.within == id and recolouring.old_symbol == sent.symbol
          else => false
        }
      }
    }
  }
}

// --- Placements and their repeats ---

// Without a repeat, this means the whole placement.
spec fn is_removal_of(change: Edit, id: PlacementId, repeat: Repeat?) -> Bool {
  change.action is :remove(target, target_repeat) and target == id and target_repeat == repeat
}

spec fn repeat_named_by(change: Edit) -> (PlacementId, Repeat)? {
  match change.action {
    :override(link, _, _) | :detach(link, _, _, _) => (link.placement, link.repeat)
    :remove(placement, some(repeat)) => (placement, repeat)
    else => none
  }
}

spec fn is_same_repeat(before: Placement, after: Placement, repeat: Repeat) -> Bool {
  after.has(repeat) == before.has(repeat)
    and after.link(repeat) == before.link(repeat)
    and after.frame(repeat) == before.frame(repeat)
    and every cell: Cell {
      after.override_at(repeat, cell) == before.override_at(repeat, cell)
    }
}

// What one edit does to a placement that was already there.
spec fn is_after(before: Placement, change: Edit, after: Placement) -> Bool {
  is_removed = before.is_removed or is_removal_of(change, before.id, none)
  identical(after, Placement { ..before, altered: after.altered, is_removed })
    and every repeat: Repeat { is_repeat_after(before, change, after, repeat) }
}

spec fn is_repeat_after(before: Placement, change: Edit, after: Placement, repeat: Repeat) -> Bool {
  link = before.link(repeat)
  is_removed = is_removal_of(change, before.id, none) or is_removal_of(change, before.id, repeat)
  after.has(repeat) == (before.has(repeat) and not is_removed)
    and if is_detach_of(change, link) {
      after.copy_at(repeat) == MotifId { origin: change.id }
        and every cell: Cell { after.override_at(repeat, cell) is none }
    } else {
      after.copy_at(repeat) == before.copy_at(repeat) and every cell: Cell {
        after.override_at(repeat, cell) == match change.action {
          :override(target, target_cell, wanted) if target == link and target_cell == cell =>
            wanted.map(symbol => Stitch { symbol, source: change.id })
          else => override_after(before.override_at(repeat, cell), change, before.parent)
        }
      }
    }
}

// Each repeat that an edit placed is as its maker put it, until someone detaches that repeat, or
// removes it or the whole placement.
spec fn Design.keeps_placement_from(self, change: Edit, changes: [Edit]) -> Bool {
  id = PlacementId { origin: change.id }
  if change.action is :place(name, motif, parent, tiling) {
    @placements.get(id) is some(placement)
      and placement.name == name
      and placement.motif == motif
      and placement.parent == parent
      and placement.tiling == tiling
      and placement.is_removed == (any other in changes { is_removal_of(other, id, none) })
      and every repeat: Repeat { @keeps_repeat(placement, repeat, changes) }
  }
}

spec fn Design.keeps_repeat(self, placement: Placement, repeat: Repeat, changes: [Edit]) -> Bool {
  (id, tiling) = (placement.id, placement.tiling)
  is_removed = any other in changes { is_removal_of(other, id, repeat) }
  is_detached = any other in changes {
    is_detach_of(other, Link { placement: id, repeat, motif: placement.motif })
  }

  placement.has(repeat) == (tiling.has(repeat) and not placement.is_removed and not is_removed)
    and (placement.copy_at(repeat) is not none) == is_detached
    and if is_detached {
      placement.frame(repeat) == tiling.frame(repeat).upright()
        and placement.motif_at(repeat).origin > id.origin
        and @motifs.get(placement.motif_at(repeat))?.copied_from() == id
    } else {
      placement.frame(repeat) == tiling.frame(repeat)
        and placement.motif_at(repeat) == placement.motif
    }
}

// --- Overrides ---

// What becomes of an override that an edit neither replaces nor takes away.
spec fn override_after(before: Stitch?, change: Edit, parent: MotifId) -> Stitch? {
  :recolour(recolouring) = change.action else return before
  if recolouring.within is some(named) and named != parent { return before }
  recoloured(before, change.id, recolouring)
}

// Returns the latest override that was made through this link, unless it has been cleared, as later
// recolours have left it.
spec fn latest_override(changes: [Edit], link: Link, parent: MotifId, cell: Cell) -> Stitch? {
  claim if result is not none {
    any change in changes { change.action is :override(target, _, _) and target == link }
  }

  last = changes.last() else return none
  if last.action is :override(target, target_cell, wanted)
      and target == link
      and target_cell == cell {
    return Stitch { symbol: try wanted, source: last.id }
  }

  override_after(latest_override(changes[..changes.size - 1], link, parent, cell), last, parent)
}

// Each repeat has just the overrides that were made for the motif or the copy that it shows.
spec fn Design.has_overrides_from(self, changes: [Edit]) -> Bool {
  every _, placement in @placements {
    every repeat: Repeat {
      every cell: Cell {
        placement.override_at(repeat, cell)
          == latest_override(changes, placement.link(repeat), placement.parent, cell)
      }
    }
  }
}

// --- Links, and the detaches that end them ---

spec fn Design.has_link(self, link: Link) -> Bool {
  @placements.get(link.placement)?.link(link.repeat) == link
}

spec fn is_detach_of(change: Edit, link: Link) -> Bool {
  change.action is :detach(target, _, _, _) and target == link
}

// A placement starts with links to its motif, and a detach replaces one by a link to its copy.
spec fn Design.has_link_after(self, change: Edit, link: Link) -> Bool {
  match change.action {
    :place(_, motif, _, _) if link.placement.origin == change.id => link.motif == motif
    :detach(ended, _, _, _)
      if @has_link(ended) and (link.placement, link.repeat) == (ended.placement, ended.repeat) =>
        link.motif.origin == change.id
    else => @has_link(link)
  }
}

spec fn Design.ended_by_after(self, change: Edit, link: Link) -> Edit? {
  if is_detach_of(change, link) and @has_link(link) { change } else { @ended_by.get(link) }
}

// Returns the earliest detach that was made through this link.
pub spec fn first_detach(changes: [Edit], link: Link) -> Edit? {
  claim (result is none) == every change in changes { not is_detach_of(change, link) }
  claim if result is some(detach) { includes(changes, detach) and is_detach_of(detach, link) }

  last = changes.last() else return none
  if first_detach(changes[..changes.size - 1], link) is some(earlier) { return earlier }
  if is_detach_of(last, link) { last } else { none }
}

// The repeat has shown this motif at some time. It shows the one that it was made with, and then
// the copy of each first detach. It never shows a losing copy.
pub spec fn has_shown(changes: [Edit], link: Link) -> Bool {
  last = changes.last() else return false
  earlier = changes[..changes.size - 1]
  has_shown(earlier, link) or match last.action {
    :place(_, motif, _, _) => link.placement.origin == last.id and link.motif == motif
    :detach(ended, _, _, _) => link.placement == ended.placement
      and link.repeat == ended.repeat
      and link.motif.origin == last.id
      and has_shown(earlier, ended)
      and first_detach(earlier, ended) is none
    else => false
  }
}

// A repeat keeps each of its links until the first detach through it.
pub spec fn Design.has_links_from(self, changes: [Edit]) -> Bool {
  every link: Link {
    if has_shown(changes, link) {
      identical(@ended_by.get(link), first_detach(changes, link))
        and @has_link(link) == (first_detach(changes, link) is none)
    } else {
      not @ended_by.has(link) and not @has_link(link)
    }
  }
}

// --- Recolours ---

spec fn recoloured(before: Stitch?, source: EditId, recolouring: Recolouring) -> Stitch? {
  if before?.symbol != recolouring.old_symbol { return before }
  Stitch { symbol: recolouring.new_symbol, source }
}

spec fn OwnStitch.recoloured(
  self,
  motif: MotifId,
  source: EditId,
  recolouring: Recolouring,
) -> OwnStitch {
  is_reached = if recolouring.within is some(named) { named == motif } else { not @is_as_copied }
  if not is_reached or @stitch.symbol != recolouring.old_symbol { return self }
  OwnStitch { stitch: Stitch { symbol: recolouring.new_symbol, source }, is_as_copied: false }
}

spec fn Motif.is_recoloured(self, before: Motif, source: EditId, recolouring: Recolouring) -> Bool {
  @differs_only_in_stitches(before) and every cell: Cell {
    @own_stitch(cell) == before.own_stitch(cell).recoloured(@id, source, recolouring)
  }
}

spec fn Alterations.is_recoloured(
  self,
  before: Alterations,
  source: EditId,
  recolouring: Recolouring,
) -> Bool {
  identical(self, Alterations { ..before, overrides: @overrides }) and every cell: Cell {
    @overrides.get(cell) == recoloured(before.overrides.get(cell), source, recolouring)
  }
}

spec fn Placement.is_recoloured(
  self,
  before: Placement,
  source: EditId,
  recolouring: Recolouring,
) -> Bool {
  identical(self, Placement { ..before, altered: @altered }) and every repeat: Repeat {
    @has(repeat) == before.has(repeat)
      and @copy_at(repeat) == before.copy_at(repeat)
      and every cell: Cell {
        was = before.override_at(repeat, cell)
        @override_at(repeat, cell)
          == if recolouring.reaches(@parent) { recoloured(was, source, recolouring) } else { was }
      }
  }
}

// A stitch of any other colour is as it was, down to the edit that supplied it, and the same
// stitches are overridden.
spec fn Design.differs_only_in(self, before: Design, symbol: Char) -> Bool {
  every cell: Cell {
    (every id, motif in before.motifs {
      motif.stitch(cell).symbol == symbol or @motifs.get(id)?.stitch(cell) == motif.stitch(cell)
    })
      and every id, placement in before.placements {
        every repeat: Repeat {
          was = placement.override_at(repeat, cell)
          now = @placements.get(id)?.override_at(repeat, cell)
          if was?.symbol == symbol { now is not none } else { now == was }
        }
      }
  }
}
