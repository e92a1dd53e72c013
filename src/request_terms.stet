// Which requests are valid, and what each has to do. None of this is built into the program.
part of requests

spec fn is_new_motif_name(design: Design, name: Str) -> Bool {
  every id: MotifId { not could_mean_motif(design, name, id) }
}

// The link is that of a repeat of the placement which the member named.
spec fn means_link(design: Design, name: Str, link: Link) -> Bool {
  means_placement(design, name, link.placement)
    and design.placements[link.placement].link(link.repeat) == link
}

// Brackets are only for a repeat that a repeated placement still has.
spec fn means_target(design: Design, target: Target, id: PlacementId) -> Bool {
  means_placement(design, target.placement, id)
    and if target.repeat is some(repeat) {
      design.placements[id].tiling.is_repeated() and design.placements[id].has(repeat)
    }
}

// An override or a clear at this cell is meant for this repeat.
spec fn picks(placement: Placement, cell: Cell, repeat: Repeat) -> Bool {
  if not placement.tiling.is_repeated() { return repeat == first_repeat }
  placement.has(repeat) and placement.frame(repeat).covers(cell)
}

spec fn grants_placing(chart: Chart, placing: Placing, action: Action) -> Bool {
  design = chart.design
  action is :place(name, motif, parent, tiling)
    and name == placing.name
    and (every id: PlacementId { not could_mean_placement(design, name, id) })
    and means_motif(design, placing.motif, motif)
    and means_motif(design, placing.parent, parent)
    and (tiling.first.row, tiling.first.column) == (placing.row, placing.column)
    and (tiling.first.is_mirrored, tiling.first.is_flipped)
      == (placing.is_mirrored, placing.is_flipped)
    and tiling.first.extent == design.motifs[motif].extent
    and (tiling.up, tiling.across) == (placing.up, placing.across)
    and not tiling.spans_too_much()
    and tiling.touches(design.motifs[parent].extent)
    and not chart.layout.nesting.contains(motif, parent)
}

// The request is valid on this chart, and the action does just what it asks.
pub spec fn grants(chart: Chart, request: Request, action: Action) -> Bool {
  (design, layout) = (chart.design, chart.layout)
  match request {
    :create(name, extent, symbols) =>
      identical(action, Action.create(name, extent, symbols)) and is_new_motif_name(design, name)
    :set(name, cell, symbol) => action is :set(motif, _, _)
      and action == :set(motif, cell, symbol)
      and means_motif(design, name, motif)
      and design.motifs[motif].extent.has(cell)
      and chart.top_layer(motif, cell) is none
    :place(placing) => grants_placing(chart, placing, action)
    :remove(target) => action is :remove(placement, repeat)
      and repeat == target.repeat
      and means_target(design, target, placement)
    :override(name, cell, symbol) => action is :override(link, _, _)
      and action == :override(link, cell, symbol)
      and means_link(design, name, link)
      and design.motifs.get(design.placements[link.placement].parent) is some(parent)
      and parent.extent.has(cell)
      and chart.top_layer(parent.id, cell)?.placement == link.placement
      and chart.top_layer(parent.id, cell)?.repeat == link.repeat
    :clear(name, cell) => action is :override(link, _, _)
      and action == :override(link, cell, none)
      and means_link(design, name, link)
      and picks(design.placements[link.placement], cell, link.repeat)
      and design.placements[link.placement].override_at(link.repeat, cell) is not none
    :detach(target, copy_name) => action is :detach(link, given_name, stitches, _)
      and given_name == copy_name
      and is_new_motif_name(design, copy_name)
      and means_link(design, target.placement, link)
      and means_target(design, target, link.placement)
      and (target.repeat is not none) == design.placements[link.placement].tiling.is_repeated()
      and link.repeat == (target.repeat else first_repeat)
      and layout.is_shown(design.placements[link.placement], link.repeat)
      and chart.is_snapshot(design.placements[link.placement], link.repeat, stitches)
    :recolour(old_symbol, new_symbol, within) => action is :recolour(recolouring)
      and (recolouring.old_symbol, recolouring.new_symbol) == (old_symbol, new_symbol)
      and match within {
        some(name) => recolouring.within is some(motif) and means_motif(design, name, motif)
        none => recolouring.within is none
      }
  }
}
