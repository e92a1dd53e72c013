// Decides which placements are shown and which are suspended. Placements are admitted oldest first,
// so the one that's suspended is always the latest of its loop.
import ./design { Design, Placement }
import ./edits { MotifId, PlacementId }
import ./grid { Cell, Frame }
import ./nesting { Nesting, chains_descend }

// A placement that's shown.
pub data Layer { placement: PlacementId, motif: MotifId, frame: Frame }

pub type Layout {
  layers: Map<MotifId, List<Layer>> = Map(),  // by parent, from the bottom up
  pub readonly suspended: Set<PlacementId> = Set(),
  pub readonly nesting: Nesting = Nesting(),
}
  claim every outer: MotifId {
    every inner: MotifId { @nesting.links(outer, inner) == @shows(outer, inner) }
  }

pub spec fn Layout.layers_in(self, parent: MotifId) -> [Layer] {
  if @layers.get(parent) is some(layers) { layers } else { [] }
}

pub spec fn Layout.shows(self, outer: MotifId, inner: MotifId) -> Bool {
  any layer in @layers_in(outer) { layer.motif == inner }
}

fn layer_of(placement: Placement) -> Layer {
  Layer { placement: placement.id, motif: placement.motif, frame: placement.frame }
}

// The placement is shown, or else it's suspended and its motif really does contain its parent.
spec fn Layout.accounts_for(self, placement: Placement) -> Bool {
  @layers_in(placement.parent).has(layer_of(placement))
    or (@suspended.has(placement.id) and @nesting.contains(placement.motif, placement.parent))
}

pub fn Layout.of(design: Design) -> Layout {
  claim every _, placement in design.placements {
    placement.is_removed or result.accounts_for(placement)
  }

  var layout = Layout {}
  for _, placement in design.placements {
    if not placement.is_removed { layout.admit(placement) }
  }

  layout
}

// Shows or suspends a placement that's later than all the others.
pub fn Layout.admit(edit self, placement: Placement) {
  claim @accounts_for(placement)
  claim every other: Placement {
    if (old self).accounts_for(other) { @accounts_for(other) }
  }

  if @nesting.link(placement.parent, placement.motif) {
    @layers.get_or_insert(placement.parent, []).push(layer_of(placement))
  } else {
    @suspended.add(placement.id)
  }
}

// Where placements overlap, the latest is on top.
pub fn Layout.top_layer(self, parent: MotifId, cell: Cell) -> read Layer? {
  from self

  claim (result is none) == every layer in @layers_in(parent) { not layer.frame.covers(cell) }
  claim if result is some(layer) { @layers_in(parent).has(layer) and layer.frame.covers(cell) }

  layers = try @layers.get(parent)
  layers.last_where(layer => layer.frame.covers(cell))
}

// No chain of shown placements leads from a motif back to itself.
pub proof fn no_motif_is_inside_itself(layout: Layout, chain: [MotifId]) {
  require chain.size >= 2
  require every i in 1..chain.size { layout.shows(chain[i - 1], chain[i]) }
  claim chain[chain.size - 1] != chain[0]

  chains_descend(layout.nesting, chain)
}
