// The merge rules. A design is what a history comes to when its edits are applied in order, so it
// depends on nothing but which edits are held.
part design_terms

import ./edits {
  Action, Edit, EditId, Link, MotifId, PlacementId, Recolouring, Stitch, are_grounded, includes,
  is_grounded, is_oldest_first, makes_motif, makes_placement,
}
import ./grid { Cell, Extent, Frame }
import ./tiling { Repeat, Tiling }

const blank: Char = '.'

pub data Motif {
  id: MotifId,
  // `made_by` has this too, but a lookup reads every motif's name, and is quicker with it here.
  name: Text,
  extent: Extent,
  // Its original stitches stay in this edit, so that a replay needn't copy a million of them.
  made_by: Edit,
  edited: Map<Cell, Stitch> = Map(),  // the cells that have been set since
  // What each original symbol has become, so that a recolour needn't visit a million cells.
  recoloured: Map<Char, Stitch> = Map(),
}

pub fn Motif.is_copy(self) -> Bool { @made_by.action is :detach(_, _, _, _) }

fn Motif.original_stitch(self, cell: Cell) -> Stitch {
  match @made_by.action {
    :create(_, _, symbols) if symbols.get(cell) is some(symbol) => Stitch {
      symbol,
      source: @id.origin,
    }
    :detach(_, _, stitches, _) if stitches.get(cell) is some(stitch) => stitch
    else => Stitch { symbol: blank, source: @id.origin }
  }
}

// Returns the motif's own stitch, whatever may be placed over it.
pub fn Motif.stitch(self, cell: Cell) -> Stitch {
  if @edited.get(cell) is some(stitch) { return stitch }
  original = @original_stitch(cell)
  @recoloured.get(original.symbol) else original
}

fn Motif.recolour(edit self, source: EditId, recolouring: Recolouring) {
  proved require recolouring.reaches(@id)
  claim @is_recoloured(old self, source, recolouring)

  recolour_all(edit @edited, source, recolouring)
  recolour_all(edit @recoloured, source, recolouring)

  // A copy keeps the stitches that its maker saw, unless the edit names it.
  if @is_copy() and recolouring.within is none { return }
  if not @recoloured.has(recolouring.old_symbol) {
    @recoloured[recolouring.old_symbol] = Stitch { symbol: recolouring.new_symbol, source }
  }
}

fn recolour_all<K: Key>(edit stitches: Map<K, Stitch>, source: EditId, recolouring: Recolouring) {
  claim every key: K {
    stitches.get(key) == recoloured((old stitches).get(key), source, recolouring)
  }

  for _, edit stitch in stitches {
    if stitch.symbol == recolouring.old_symbol {
      stitch = Stitch { symbol: recolouring.new_symbol, source }
    }
  }
}

// What members have done to one repeat.
pub data Alterations {
  detached_as: MotifId? = none,
  overrides: Map<Cell, Stitch> = Map(),  // by the parent's cells
  is_removed: Bool = false,
}

pub data Placement {
  id: PlacementId,
  name: Text,
  motif: MotifId,  // the one that was placed, whatever has been detached since
  parent: MotifId,
  tiling: Tiling,
  altered: Map<Repeat, Alterations> = Map(),  // A repeat that nobody has touched isn't here.
  is_removed: Bool = false,
}

pub fn Placement.has(self, repeat: Repeat) -> Bool {
  @tiling.has(repeat) and not @is_removed and @altered.get(repeat)?.is_removed != true
}

// A repeat that's removed leaves a gap.
pub fn Placement.repeat_at(self, cell: Cell) -> Repeat? {
  repeat = try @tiling.repeat_at(cell)
  if @has(repeat) { repeat } else { none }
}

pub fn Placement.copy_at(self, repeat: Repeat) -> MotifId? {
  (try @altered.get(repeat)).detached_as
}

pub fn Placement.is_linked(self, repeat: Repeat) -> Bool {
  @has(repeat) and @copy_at(repeat) is none
}

pub fn Placement.motif_at(self, repeat: Repeat) -> MotifId { @copy_at(repeat) else @motif }

pub fn Placement.link(self, repeat: Repeat) -> Link {
  Link { placement: @id, repeat, motif: @motif_at(repeat) }
}

// A copy was taken as it looked, so its mirroring is already in its stitches.
pub fn Placement.frame(self, repeat: Repeat) -> Frame {
  frame = @tiling.frame(repeat)
  if @copy_at(repeat) is none { frame } else { frame.upright() }
}

pub fn Placement.override_at(self, repeat: Repeat, cell: Cell) -> Stitch? {
  (try @altered.get(repeat)).overrides.get(cell)
}

fn Placement.recolour(edit self, source: EditId, recolouring: Recolouring) {
  claim @is_recoloured(old self, source, recolouring)

  if not recolouring.reaches(@parent) { return }
  for _, edit alterations in @altered {
    invariant every repeat, before in old @altered {
      _rest.has(repeat) or @altered[repeat].is_recoloured(before, source, recolouring)
    }

    recolour_all(edit alterations.overrides, source, recolouring)
  }
}

// This stops at the first linked repeat, so it only passes over those that someone has altered.
fn Placement.has_linked_repeat(self) -> Bool {
  claim result == any repeat: Repeat { @is_linked(repeat) }

  if @is_removed { return false }
  for up in 1..=@tiling.up.count {
    for across in 1..=@tiling.across.count {
      if @is_linked(Repeat { up, across }) { return true }
    }
  }

  false
}

pub spec fn Placement.nests(self, motif: MotifId) -> Bool {
  any repeat: Repeat { @has(repeat) and @motif_at(repeat) == motif }
}

// Returns the motif and the copies that the remaining repeats stand for.
pub fn Placement.nested_motifs(self) -> List<MotifId> {
  claim every motif: MotifId { result.has(motif) == @nests(motif) }

  var motifs =
    @altered.filter_map((repeat, _) => if @has(repeat) { @copy_at(repeat) } else { none })
  if @has_linked_repeat() { motifs.push(@motif) }
  motifs
}

pub type Design {
  pub readonly motifs: Map<MotifId, Motif> = Map(),
  pub readonly placements: Map<PlacementId, Placement> = Map(),  // oldest first
  // Each link that a placement had once, with the detach that ended it.
  pub readonly ended_by: Map<Link, Edit> = Map(),
}
  claim every id, motif in @motifs { motif.id == id }
  claim every id, placement in @placements { placement.id == id }
  claim @placements.entry_list().strictly_sorted((a, b) => a.key.origin < b.key.origin)
  claim every _, placement in @placements {
    @motifs.has(placement.motif) and @motifs.has(placement.parent) and every repeat: Repeat {
      @motifs.has(placement.motif_at(repeat)) and every cell: Cell {
        if placement.override_at(repeat, cell) is not none { placement.tiling.covers(cell) }
      }
    }
  }

// An edit can only name what its maker held, so all that it names comes earlier in `changes`.
pub fn Design.of(changes: [Edit]) -> Design {
  proved require is_oldest_first(changes) and are_grounded(changes)
  claim never panics
  claim result.is_made_by(changes)
  claim result.has_overrides_from(changes)
  claim result.has_links_from(changes)
  claim result.is_in_order()
  claim every change in changes { result.keeps_placement_from(change, changes) }
  claim every change in changes {
    result.has_motif_from(change) and result.keeps_copy_from(change, changes)
  }

  // Each of a motif's own stitches comes from the latest edit that gave it a value.
  claim every motif: MotifId {
    every cell: Cell {
      result.motifs.get(motif)?.own_stitch(cell) == latest_stitch(changes, motif, cell)
    }
  }

  var design = Design {}
  for at, change in changes {
    invariant every id, _ in design.placements { at > 0 and id.origin <= changes[at - 1].id }
    invariant every id, _ in design.motifs { at > 0 and id.origin <= changes[at - 1].id }
    invariant design.is_made_by(changes[..at])
    invariant design.has_overrides_from(changes[..at])
    invariant design.has_links_from(changes[..at])
    invariant design.is_in_order()
    invariant every done in changes[..at] { design.keeps_placement_from(done, changes[..at]) }
    invariant every done in changes[..at] { design.has_motif_from(done) }
    invariant every done in changes[..at] { design.keeps_copy_from(done, changes) }
    invariant every motif: MotifId {
      every cell: Cell {
        design.motifs.get(motif)?.own_stitch(cell) == latest_stitch(changes[..at], motif, cell)
      }
    }

    prove is_grounded(change, changes[..at])
    spec before = design
    design.apply(change)

    // Without this step, the proof takes a long search.
    prove every id, placement in before.placements {
      every repeat: Repeat {
        if before.keeps_repeat(placement, repeat, changes[..at]) {
          design.keeps_repeat(design.placements[id], repeat, changes[..at + 1])
        }
      }
    }
  }

  design
}

pub fn Design.apply(edit self, change: Edit) {
  proved require every id, _ in @placements { id.origin < change.id }
  proved require @can_apply(change.action)

  // What's made: the motif or the placement that the edit describes, and nothing else.
  claim @has_gained_just(old self, change)
  claim @has_motif_from(change)
  claim if change.action is :place(name, motif, parent, tiling) {
    id = PlacementId { origin: change.id }
    identical(@placements[id], Placement { id, name, motif, parent, tiling })
  }

  claim if (old self).is_in_order() {
    @is_in_order() or (change.action is :place(_, _, parent, _) and parent.origin >= change.id)
  }

  // Motifs: only their stitches change, and only those that the edit gives a new value.
  claim every id, before in old @motifs {
    id.origin == change.id or @motifs[id].differs_only_in_stitches(before)
  }

  claim every motif: MotifId {
    every cell: Cell {
      @motifs.get(motif)?.own_stitch(cell)
        == stitch_after((old @motifs).get(motif)?.own_stitch(cell), change, motif, cell)
    }
  }

  // Placements: each changes as the edit says, and keeps a link until the first detach through it.
  claim every id, before in old @placements {
    @placements.get(id) is some(after) and is_after(before, change, after)
  }

  claim every link: Link { @has_link(link) == (old self).has_link_after(change, link) }
  claim every link: Link {
    identical(@ended_by.get(link), (old self).ended_by_after(change, link))
  }

  // The remaining claims each rule out a harm, without going by the rules above.

  // A new copy has nothing over the stitches that its maker sent, whatever this device holds.
  claim if change.action is :detach(_, _, _, _) {
    made = @motifs[MotifId { origin: change.id }]
    made.edited.is_empty() and made.recoloured.is_empty()
  }

  // The repeat that it takes shows it just as it is, and doesn't override or mirror it again.
  claim if change.action is :detach(link, _, _, _) and (old self).has_link(link) {
    detached = @placements[link.placement]
    detached.motif_at(link.repeat).origin == change.id
      and (every cell: Cell { detached.override_at(link.repeat, cell) is none })
      and detached.frame(link.repeat)
        == (old @placements)[link.placement].frame(link.repeat).upright()
  }

  // Once a repeat is detached, no override or detach that was meant for the original reaches it.
  claim if change.action is :override(link, _, _) | :detach(link, _, _, _) {
    (old self).has_link(link) or identical(@placements, old @placements)
  }

  // No motif, and so no copy, is changed by an edit that was meant for anything else.
  claim every id, motif in old @motifs {
    is_addressed_to(change, id) or (@motifs.has(id) and identical(@motifs[id], motif))
  }

  // Whatever is done to one repeat, every other one stays as it was.
  claim if repeat_named_by(change) is some(target) {
    every id, before in old @placements {
      every repeat: Repeat {
        (id, repeat) == target or is_same_repeat(before, @placements[id], repeat)
      }
    }
  }

  // A set leaves every override as it was, and a recolour leaves every other colour.
  claim if change.action is :set(_, _, _) { identical(@placements, old @placements) }
  claim if change.action is :recolour(recolouring) {
    @differs_only_in(old self, recolouring.old_symbol)
  }

  source = change.id
  match change.action {
    :create(name, extent, _) => {
      id = MotifId { origin: source }
      @motifs[id] = Motif { id, name, extent, made_by: change }
    }
    :set(motif, cell, symbol) => @motifs[motif].edited[cell] = Stitch { symbol, source }
    :place(name, motif, parent, tiling) => {
      id = PlacementId { origin: source }
      @placements[id] = Placement { id, name, motif, parent, tiling }
    }
    :remove(placement, none) => @placements[placement].is_removed = true
    :remove(placement, some(repeat)) =>
      @placements[placement].altered.get_or_insert(repeat, Alterations {}).is_removed = true
    :override(link, cell, symbol) => @override(source, link, cell, symbol)
    :detach(link, name, _, _) => @detach(change, link, name)
    :recolour(recolouring) => @recolour(source, recolouring)
  }
}

fn Design.override(edit self, source: EditId, link: Link, cell: Cell, wanted: Char?) {
  proved require @covers(link.placement, cell)

  edit placement = @placements[link.placement]
  if placement.link(link.repeat) != link { return }
  edit alterations = placement.altered.get_or_insert(link.repeat, Alterations {})
  if wanted is some(symbol) {
    alterations.overrides[cell] = Stitch { symbol, source }
  } else {
    _ = alterations.overrides.swap_remove(cell)
  }
}

fn Design.detach(edit self, change: Edit, link: Link, name: Str) {
  edit placement = @placements[link.placement]
  id = MotifId { origin: change.id }
  extent = placement.tiling.first.extent

  // The copy is made even if another one has already taken the repeat.
  @motifs[id] = Motif { id, name, extent, made_by: change }
  if placement.link(link.repeat) != link { return }
  @ended_by[link] = change

  // The copy was taken as it looked, so the overrides are already in its stitches.
  edit alterations = placement.altered.get_or_insert(link.repeat, Alterations {})
  alterations.detached_as = id
  alterations.overrides.clear()
}

fn Design.recolour(edit self, source: EditId, recolouring: Recolouring) {
  claim every id: MotifId { @motifs.has(id) == (old @motifs).has(id) }
  claim every id: PlacementId { @placements.has(id) == (old @placements).has(id) }
  claim every id, before in old @motifs {
    if recolouring.reaches(id) {
      @motifs[id].is_recoloured(before, source, recolouring)
    } else {
      identical(@motifs[id], before)
    }
  }

  claim every id, before in old @placements {
    @placements[id].is_recoloured(before, source, recolouring)
  }

  if recolouring.within is some(id) {
    @motifs[id].recolour(source, recolouring)
  } else {
    for _, edit motif in @motifs {
      invariant every id, before in old @motifs {
        _rest.has(id) or @motifs[id].is_recoloured(before, source, recolouring)
      }

      motif.recolour(source, recolouring)
    }
  }

  for _, edit placement in @placements {
    invariant every id, before in old @placements {
      _rest.has(id) or @placements[id].is_recoloured(before, source, recolouring)
    }

    placement.recolour(source, recolouring)
  }
}
