// Decides which placements are shown and which are suspended. Placements are admitted oldest first,
// so the one that's suspended is always the latest of its loop.
import ./design { Design, Placement }
import ./edits { EditId, MotifId, PlacementId }
import ./grid { Cell, Frame }
import ./nesting { Nesting, chains_descend }
import ./tiling { first_repeat }

// A placement that's shown.
pub data Layer { placement: PlacementId, motif: MotifId, frame: Frame }

pub type Layout {
  layers: Map<MotifId, List<Layer>> = Map(),  // by parent, from the bottom up
  pub readonly suspended: Set<PlacementId> = Set(),
  pub readonly nesting: Nesting = Nesting(),
}
  claim every outer: MotifId {
    every inner: MotifId { @nesting.links(outer, inner) == @shows(outer, inner) }
  }
  claim every _, layers in @layers {
    layers.strictly_sorted((a, b) => a.placement.origin < b.placement.origin)
  }

pub spec fn Layout.layers_in(self, parent: MotifId) -> [Layer] {
  if @layers.get(parent) is some(layers) { layers } else { [] }
}

pub spec fn Layout.shows(self, outer: MotifId, inner: MotifId) -> Bool {
  any layer in @layers_in(outer) { layer.motif == inner }
}

fn layer_of(placement: Placement) -> Layer {
  Layer {
    placement: placement.id,
    motif: placement.motif_at(first_repeat),
    frame: placement.frame(first_repeat),
  }
}

// The placement is shown, or else it's suspended and its motif really does contain its parent.
spec fn Layout.accounts_for(self, placement: Placement) -> Bool {
  @layers_in(placement.parent).has(layer_of(placement))
    or (@suspended.has(placement.id)
      and @nesting.contains(placement.motif_at(first_repeat), placement.parent))
}

// No placement that's shown, and was made before `time`, leads out of this set.
spec fn Layout.is_closed_before(self, time: EditId, motifs: Set<MotifId>) -> Bool {
  every parent: MotifId {
    every layer in @layers_in(parent) {
      if motifs.has(parent) and layer.placement.origin < time { motifs.has(layer.motif) }
    }
  }
}

// The placement would close a loop in which all the others are shown, and are earlier than it.
spec fn Layout.is_latest_of_a_loop(self, placement: Placement) -> Bool {
  every motifs: Set<MotifId> {
    if motifs.has(placement.motif_at(first_repeat))
        and @is_closed_before(placement.id.origin, motifs) {
      motifs.has(placement.parent)
    }
  }
}

// Every layer is a placement of the design that's neither removed nor suspended.
spec fn Layout.shows_only(self, design: Design) -> Bool {
  every parent: MotifId {
    every layer in @layers_in(parent) {
      design.placements.get(layer.placement) is some(placement)
        and layer.motif == placement.motif_at(first_repeat)
        and layer.frame == placement.frame(first_repeat)
        and placement.parent == parent
        and not placement.is_removed
        and not @suspended.has(placement.id)
    }
  }
}

// Every placement that has been admitted was made before `time`.
spec fn Layout.is_before(self, time: EditId) -> Bool {
  (every id in @suspended { id.origin < time }) and every parent: MotifId {
    every layer in @layers_in(parent) { layer.placement.origin < time }
  }
}

// Just the placements that would close a loop are suspended, and just the others are shown.
pub spec fn Layout.is_layout_of(self, design: Design) -> Bool {
  @shows_only(design) and every id, placement in design.placements {
    (placement.is_removed or @accounts_for(placement))
      and @suspended.has(id) == (not placement.is_removed and @is_latest_of_a_loop(placement))
  }
}

pub fn Layout.of(design: Design) -> Layout {
  claim result.is_layout_of(design)

  var layout = Layout {}
  for _, placement in design.placements {
    invariant every id, _ in _rest { layout.is_before(id.origin) }
    invariant layout.shows_only(design)
    invariant every id, done in design.placements {
      _rest.has(id) or done.is_removed or layout.accounts_for(done)
    }

    invariant every id, done in design.placements {
      _rest.has(id)
        or layout.suspended.has(id) == (not done.is_removed and layout.is_latest_of_a_loop(done))
    }

    if not placement.is_removed { layout.admit(placement) }
  }

  layout
}

// Shows or suspends a placement that's later than all the others.
pub fn Layout.admit(edit self, placement: Placement) {
  proved require @is_before(placement.id.origin)
  claim @accounts_for(placement)
  claim every other: Placement {
    if (old self).accounts_for(other) { @accounts_for(other) }
  }

  claim @suspended.has(placement.id) == @is_latest_of_a_loop(placement)

  // Nothing is added but this placement, and the earlier ones are judged as they were.
  claim every id: PlacementId {
    id == placement.id or @suspended.has(id) == (old @suspended).has(id)
  }

  claim every parent: MotifId {
    every layer: Layer {
      @layers_in(parent).has(layer)
        == ((old self).layers_in(parent).has(layer)
          or (parent == placement.parent
            and layer == layer_of(placement)
            and not @suspended.has(placement.id)))
    }
  }

  claim every other: Placement {
    if other.id.origin < placement.id.origin {
      @is_latest_of_a_loop(other) == (old self).is_latest_of_a_loop(other)
    }
  }

  if @nesting.link(placement.parent, placement.motif_at(first_repeat)) {
    @layers.get_or_insert(placement.parent, []).push(layer_of(placement))
  } else {
    @suspended.add(placement.id)
  }
}

// Where placements overlap, the latest is on top.
pub fn Layout.top_layer(self, parent: MotifId, cell: Cell) -> read Layer? {
  from self

  claim (result is none) == every layer in @layers_in(parent) { not layer.frame.covers(cell) }
  claim if result is some(layer) { @layers_in(parent).has(layer) and layer.frame.covers(cell) }
  claim every layer in @layers_in(parent) {
    if layer.frame.covers(cell) {
      result is some(top) and layer.placement.origin <= top.placement.origin
    }
  }

  layers = try @layers.get(parent)
  layers.last_where(layer => layer.frame.covers(cell))
}

// No chain of shown placements leads from a motif back to itself.
pub proof fn no_motif_is_inside_itself(layout: Layout, chain: [MotifId]) {
  require chain.size >= 2
  require every i in 1..chain.size { layout.shows(chain[i - 1], chain[i]) }
  claim chain[chain.size - 1] != chain[0]

  chains_descend(layout.nesting, chain)
}
