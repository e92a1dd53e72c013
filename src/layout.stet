// Decides which repeats are shown and which are suspended. Placements are admitted oldest first, so
// the one that's suspended is always the latest of its loop.
import ./design { Design, Placement }
import ./edits { EditId, MotifId, PlacementId }
import ./grid { Cell, Frame }
import ./nesting { Nesting, chains_descend }
import ./tiling { Repeat, Tiling }

// A placement's repeats of one motif or copy. They close the same loops, so they're judged as one.
pub data Inclusion { placement: PlacementId, parent: MotifId, motif: MotifId }

fn inclusion_of(placement: Placement, motif: MotifId) -> Inclusion {
  Inclusion { placement: placement.id, parent: placement.parent, motif }
}

// Where a placement lies in its parent.
data Area { placement: PlacementId, tiling: Tiling }

fn area_of(placement: Placement) -> Area {
  Area { placement: placement.id, tiling: placement.tiling }
}

// A repeat that's shown.
pub data Layer { placement: PlacementId, repeat: Repeat, motif: MotifId, frame: Frame }

fn layer_of(placement: Placement, repeat: Repeat) -> Layer {
  Layer {
    placement: placement.id,
    repeat,
    motif: placement.motif_at(repeat),
    frame: placement.frame(repeat),
  }
}

pub type Layout {
  areas: Map<MotifId, List<Area>>,  // by parent, from the bottom up
  shown: ProofOnly<List<Inclusion>> = proof_only([]),
  pub readonly suspended: Set<Inclusion> = Set(),
  pub readonly nesting: Nesting = Nesting(),
}
  claim every outer: MotifId {
    every inner: MotifId { @nesting.links(outer, inner) == @shows(outer, inner) }
  }
  claim every inclusion in @shown { not @is_latest_of_a_loop(inclusion) }

  // What's suspended really does contain its parent.
  claim every inclusion in @suspended {
    @is_latest_of_a_loop(inclusion) and @nesting.contains(inclusion.motif, inclusion.parent)
  }

pub spec fn Layout.shows(self, outer: MotifId, inner: MotifId) -> Bool {
  any inclusion in @shown { inclusion.parent == outer and inclusion.motif == inner }
}

spec fn Layout.has_admitted(self, inclusion: Inclusion) -> Bool {
  @shown.has(inclusion) or @suspended.has(inclusion)
}

// Nothing that's shown, and was placed before `time`, leads out of this set.
spec fn Layout.is_closed_before(self, time: EditId, motifs: Set<MotifId>) -> Bool {
  every inclusion in @shown {
    if motifs.has(inclusion.parent) and inclusion.placement.origin < time {
      motifs.has(inclusion.motif)
    }
  }
}

// The inclusion would close a loop in which all the others are shown, and are earlier than it.
spec fn Layout.is_latest_of_a_loop(self, inclusion: Inclusion) -> Bool {
  every motifs: Set<MotifId> {
    if motifs.has(inclusion.motif) and @is_closed_before(inclusion.placement.origin, motifs) {
      motifs.has(inclusion.parent)
    }
  }
}

// All that has been admitted is earlier than this placement, or is part of it.
spec fn Layout.is_ready_for(self, id: PlacementId, parent: MotifId) -> Bool {
  every inclusion: Inclusion {
    if @has_admitted(inclusion) {
      inclusion.placement.origin < id.origin
        or (inclusion.placement == id and inclusion.parent == parent)
    }
  }
}

// The design has a repeat of this inclusion that nobody has removed.
spec fn is_wanted(design: Design, inclusion: Inclusion) -> Bool {
  design.placements.get(inclusion.placement) is some(placement)
    and placement.parent == inclusion.parent
    and placement.nests(inclusion.motif)
}

// Each parent has the areas of its placements, oldest first.
spec fn are_areas_of(areas: Map<MotifId, List<Area>>, design: Design) -> Bool {
  has_only_areas_of(areas, design) and every _, placement in design.placements {
    placement.is_removed or has_area_of(areas, placement)
  }
}

spec fn has_area_of(areas: Map<MotifId, List<Area>>, placement: Placement) -> Bool {
  areas.get(placement.parent) is some(stack) and stack.has(area_of(placement))
}

spec fn has_only_areas_of(areas: Map<MotifId, List<Area>>, design: Design) -> Bool {
  every parent, stack in areas {
    stack.strictly_sorted((a, b) => a.placement.origin < b.placement.origin)
      and every area in stack {
        design.placements.get(area.placement) is some(placement)
          and placement.parent == parent
          and placement.tiling == area.tiling
      }
  }
}

// Just the repeats that would close a loop are suspended, and just the others are shown.
pub spec fn Layout.is_layout_of(self, design: Design) -> Bool {
  are_areas_of(@areas, design) and every inclusion: Inclusion {
    (wanted, loops) = (is_wanted(design, inclusion), @is_latest_of_a_loop(inclusion))
    @suspended.has(inclusion) == (wanted and loops)
      and @shown.has(inclusion) == (wanted and not loops)
  }
}

fn areas_of(design: Design) -> Map<MotifId, List<Area>> {
  claim are_areas_of(result, design)

  var areas = Map<MotifId, List<Area>>()
  for _, placement in design.placements {
    invariant has_only_areas_of(areas, design)
    invariant every id, done in design.placements {
      _rest.has(id) or done.is_removed or has_area_of(areas, done)
    }

    invariant every id, _ in _rest {
      every _, stack in areas {
        every area in stack { area.placement.origin < id.origin }
      }
    }

    if not placement.is_removed {
      areas.get_or_insert(placement.parent, []).push(area_of(placement))
    }
  }

  areas
}

pub fn Layout.of(design: Design) -> Layout {
  claim result.is_layout_of(design)

  var layout = Layout { areas: areas_of(design) }
  for _, placement in design.placements {
    invariant are_areas_of(layout.areas, design)
    invariant every id, later in _rest { layout.is_ready_for(id, later.parent) }
    invariant every inclusion: Inclusion {
      layout.has_admitted(inclusion)
        == (is_wanted(design, inclusion) and not _rest.has(inclusion.placement))
    }

    layout.admit_all(placement)
  }

  layout
}

fn Layout.admit_all(edit self, placement: Placement) {
  proved require @is_ready_for(placement.id, placement.parent)
  claim identical(@areas, old @areas)
  claim every other: Inclusion {
    @has_admitted(other)
      == ((old self).has_admitted(other)
        or (other == inclusion_of(placement, other.motif) and placement.nests(other.motif)))
  }

  motifs = placement.nested_motifs()
  for at, motif in motifs {
    invariant every other: Inclusion {
      @has_admitted(other)
        == ((old self).has_admitted(other)
          or (other == inclusion_of(placement, other.motif) and motifs[..at].has(other.motif)))
    }

    @admit(inclusion_of(placement, motif))
  }
}

// Shows or suspends an inclusion that's no earlier than any of the others.
fn Layout.admit(edit self, inclusion: Inclusion) {
  proved require @is_ready_for(inclusion.placement, inclusion.parent)
  claim identical(@areas, old @areas)
  claim every other: Inclusion {
    @has_admitted(other) == ((old self).has_admitted(other) or other == inclusion)
  }

  // What was placed at the same time leads out of the same parent, so it's no part of the loop.
  prove every motifs: Set<MotifId> {
    if @is_closed_before(inclusion.placement.origin, motifs) and not motifs.has(inclusion.parent) {
      @nesting.is_closed(motifs)
    }
  }

  prove @is_latest_of_a_loop(inclusion) == @nesting.contains(inclusion.motif, inclusion.parent)
  if @nesting.link(inclusion.parent, inclusion.motif) {
    @shown = proof_only(@shown + [inclusion])
  } else {
    @suspended.add(inclusion)
  }
}

// Returns true if the placement has repeats of this motif or copy, and they're suspended.
pub fn Layout.suspends(self, placement: Placement, motif: MotifId) -> Bool {
  @suspended.has(inclusion_of(placement, motif))
}

pub fn Layout.is_shown(self, placement: Placement, repeat: Repeat) -> Bool {
  placement.has(repeat) and not @suspends(placement, placement.motif_at(repeat))
}

// The repeat is shown in this parent, and its own frame covers the cell.
pub spec fn Layout.is_over(
  self,
  placement: Placement,
  repeat: Repeat,
  parent: MotifId,
  cell: Cell,
) -> Bool {
  placement.parent == parent
    and @is_shown(placement, repeat)
    and placement.frame(repeat).covers(cell)
}

// Where repeats overlap, the one that was placed latest is on top.
pub fn Layout.top_layer(self, design: Design, parent: MotifId, cell: Cell) -> Layer? {
  proved require @is_layout_of(design)
  claim never panics
  claim if result is some(layer) { @shows(parent, layer.motif) }
  claim if result is some(layer) {
    design.placements.get(layer.placement) is some(placement)
      and layer == layer_of(placement, layer.repeat)
      and @is_over(placement, layer.repeat, parent, cell)
  }

  claim every id, placement in design.placements {
    every repeat: Repeat {
      if @is_over(placement, repeat, parent, cell) {
        result is some(top)
          and (top == layer_of(placement, repeat) or id.origin < top.placement.origin)
      }
    }
  }

  areas = try @areas.get(parent)
  for at, area in reverse areas {
    invariant every above in areas[at..] {
      every repeat: Repeat {
        not @is_over(design.placements[above.placement], repeat, parent, cell)
      }
    }

    repeat = area.tiling.repeat_at(cell) else continue
    placement = design.placements[area.placement]
    if @is_shown(placement, repeat) { return layer_of(placement, repeat) }
  }

  none
}

// No chain of shown placements leads from a motif back to itself.
pub proof fn no_motif_is_inside_itself(layout: Layout, chain: [MotifId]) {
  require chain.size >= 2
  require every i in 1..chain.size { layout.shows(chain[i - 1], chain[i]) }
  claim chain[chain.size - 1] != chain[0]

  chains_descend(layout.nesting, chain)
}

// The proof below needs to know that this set can be made.
fn set_of_just(motif: MotifId) -> Set<MotifId> {
  claim never panics
  claim terminates

  Set.of([motif])
}

// All that's in a copy was placed after the repeat that shows it, so a loop never suspends that.
pub proof fn a_detached_repeat_stays_shown(
  design: Design,
  layout: Layout,
  id: PlacementId,
  repeat: Repeat,
) {
  require design.is_in_order(), layout.is_layout_of(design), design.placements.has(id)
  require design.placements[id].has(repeat), not design.placements[id].is_linked(repeat)
  claim layout.is_shown(design.placements[id], repeat)

  placement = design.placements[id]
  detached = placement.motif_at(repeat)
  prove every inclusion in layout.shown { inclusion.parent.origin < inclusion.placement.origin }
  alone = set_of_just(detached)
  prove layout.is_closed_before(id.origin, alone)
}
