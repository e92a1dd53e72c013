// Checks what a member asks for against the chart on their device, and turns it into an action.
import ./chart { Chart }
import ./design { Design, Motif, Placement }
import ./edits { Action, Link, MotifId, PlacementId, Recolouring }
import ./grid { Cell, Coordinate, Extent, Frame, max_stitches }
import ./history { Seen }
import ./names {
  could_mean_motif, could_mean_placement, means_motif, means_placement, motif_label, motifs_called,
  placement_label, placements_called,
}
import ./tiling { Repeat, Series, Tiling, first_repeat }

pub data Placing {
  name: Text,
  motif: Text,
  parent: Text,
  row: Coordinate,
  column: Coordinate,
  is_mirrored: Bool = false,
  is_flipped: Bool = false,
  up: Series = Series {},
  across: Series = Series {},
}

// A placement, or one repeat of it. `word` is how the member wrote it.
pub data Target { word: Text, placement: Text, repeat: Repeat? = none }

pub type Request =
  | create(name: Text, extent: Extent, symbols: Map<Cell, Char>)
  | set(motif: Text, cell: Cell, symbol: Char)
  | place(Placing)
  | remove(Target)
  | override(placement: Text, cell: Cell, symbol: Char)
  | clear(placement: Text, cell: Cell)
  | detach(Target, name: Text)
  | recolour(old_symbol: Char, new_symbol: Char, within: Text?)

pub type Refusal =
  | no_motif(Text)
  | no_placement(Text)
  | ambiguous(choices: List<Text>)
  | name_taken(Text)
  | outside(Cell, name: Text)
  | covered(Cell, placement: Text)
  | no_repeat_at(Cell, placement: Text)
  | which_repeat(Text)
  | off_the_edge
  | too_large
  | inside_itself(Text)
  | suspended(Text)
  | no_override(Cell)

pub fn Refusal.message(self) -> Text {
  match self {
    :no_motif(name) => "there's no motif called {name} on this device"
    :no_placement(name) => "there's no placement called {name} on this device"
    :ambiguous(choices) => "that name is shared, so write {choices.join(" or ")}"
    :name_taken(name) => "the name {name} is taken"
    :outside(cell, name) => "{cell} is outside {name}"
    :covered(cell, placement) => "{cell} is covered by {placement}, so override it there"
    :no_repeat_at(cell, placement) => "{placement} has no repeat at {cell}"
    :which_repeat(name) => "{name} is repeated, so name one repeat, such as {name}[1,1]"
    :off_the_edge => "none of the placement would be on the chart"
    :too_large => "a placement can span at most {max_stitches} stitches, gaps included"
    :inside_itself(name) => "that would put {name} inside itself"
    :suspended(name) => "{name} is suspended, and shows no stitches"
    :no_override(cell) => "that placement has no override at {cell}"
  }
}

pub fn find_motif(design: Design, name: Str) -> read Motif {
  from design

  claim if succeeds {
    means_motif(design, name, result.id) and identical(design.motifs[result.id], result)
  }

  claim every id: MotifId {
    if means_motif(design, name, id) { succeeds }
  }

  match motifs_called(design, name) {
    [] => fail Refusal.no_motif(name)
    [id] => design.motifs[id]
    several => fail Refusal.ambiguous(several.map(id => motif_label(design, id)))
  }
}

fn find_placement(design: Design, name: Str) -> read Placement {
  from design

  claim if succeeds {
    means_placement(design, name, result.id) and identical(design.placements[result.id], result)
  }

  claim every id: PlacementId {
    if means_placement(design, name, id) { succeeds }
  }

  match placements_called(design, name) {
    [] => fail Refusal.no_placement(name)
    [id] => design.placements[id]
    several => fail Refusal.ambiguous(several.map(id => placement_label(design, id)))
  }
}

fn find_target(design: Design, target: Target) -> read Placement {
  from design

  if target.repeat is some(repeat) {
    exists = placements_called(design, target.placement)
      .any(id => design.placements[id].tiling.is_repeated() and design.placements[id].has(repeat))

    if not exists { fail Refusal.no_placement(target.word) }
  }

  find_placement(design, target.placement)
}

spec fn picks(placement: Placement, cell: Cell, repeat: Repeat) -> Bool {
  if not placement.tiling.is_repeated() { return repeat == first_repeat }
  placement.has(repeat) and placement.frame(repeat).covers(cell)
}

// Returns the repeat that an override or a clear is meant for.
fn pick_repeat(placement: Placement, name: Str, cell: Cell) -> Repeat {
  claim if succeeds { picks(placement, cell, result) }
  claim if placement.repeat_at(cell) is some(repeat) { succeeds and result == repeat }

  if not placement.tiling.is_repeated() { return first_repeat }
  placement.repeat_at(cell) else fail Refusal.no_repeat_at(cell, name)
}

fn check_shown(chart: Chart, placement: Placement, repeat: Repeat, name: Str) {
  if not chart.layout.is_shown(placement, repeat) { fail Refusal.suspended(name) }
}

pub fn check_inside(design: Design, motif: Motif, cell: Cell) {
  if not motif.extent.has(cell) { fail Refusal.outside(cell, motif_label(design, motif.id)) }
}

// Refuses a stitch that its maker wouldn't see. `owner` is the placement that it's meant for, if
// any.
fn check_visible(chart: Chart, motif: Motif, cell: Cell, owner: PlacementId?) {
  check_inside(chart.design, motif, cell)
  if chart.top_layer(motif.id, cell) is some(layer) and layer.placement != owner {
    fail Refusal.covered(cell, placement_label(chart.design, layer.placement))
  }
}

fn placing_action(chart: Chart, placing: Placing) -> Action {
  claim if succeeds { grants_placing(chart, placing, result) }
  claim every action: Action {
    if grants_placing(chart, placing, action) { succeeds }
  }

  Placing { name, row, column, is_mirrored, is_flipped, up, across, .. } = placing
  motif = find_motif(chart.design, placing.motif)
  parent = find_motif(chart.design, placing.parent)
  first = Frame { row, column, extent: motif.extent, is_mirrored, is_flipped }
  tiling = Tiling { first, up, across }
  if tiling.spans_too_much() { fail Refusal.too_large }
  check_new_placement(chart.design, name)
  if not tiling.touches(parent.extent) { fail Refusal.off_the_edge }
  if chart.layout.nesting.contents(motif.id).has(parent.id) {
    fail Refusal.inside_itself(placing.parent)
  }

  :place(name, motif.id, parent.id, tiling)
}

fn check_new_motif(design: Design, name: Str) {
  claim succeeds == is_new_motif_name(design, name)

  if not motifs_called(design, name).is_empty() { fail Refusal.name_taken(name) }
}

fn check_new_placement(design: Design, name: Str) {
  claim succeeds == every id: PlacementId { not could_mean_placement(design, name, id) }

  if not placements_called(design, name).is_empty() { fail Refusal.name_taken(name) }
}

spec fn is_new_motif_name(design: Design, name: Str) -> Bool {
  every id: MotifId { not could_mean_motif(design, name, id) }
}

// The link is that of a repeat of the placement which the member named.
spec fn means_link(design: Design, name: Str, link: Link) -> Bool {
  means_placement(design, name, link.placement)
    and design.placements[link.placement].link(link.repeat) == link
}

// Brackets are only for a repeat that a repeated placement still has.
spec fn means_target(design: Design, target: Target, id: PlacementId) -> Bool {
  means_placement(design, target.placement, id)
    and if target.repeat is some(repeat) {
      design.placements[id].tiling.is_repeated() and design.placements[id].has(repeat)
    }
}

spec fn grants_placing(chart: Chart, placing: Placing, action: Action) -> Bool {
  design = chart.design
  action is :place(name, motif, parent, tiling)
    and name == placing.name
    and (every id: PlacementId { not could_mean_placement(design, name, id) })
    and means_motif(design, placing.motif, motif)
    and means_motif(design, placing.parent, parent)
    and (tiling.first.row, tiling.first.column) == (placing.row, placing.column)
    and (tiling.first.is_mirrored, tiling.first.is_flipped)
      == (placing.is_mirrored, placing.is_flipped)
    and tiling.first.extent == design.motifs[motif].extent
    and (tiling.up, tiling.across) == (placing.up, placing.across)
    and not tiling.spans_too_much()
    and tiling.touches(design.motifs[parent].extent)
    and not chart.layout.nesting.contains(motif, parent)
}

// The request is valid on this chart, and the action does just what it asks.
pub spec fn grants(chart: Chart, request: Request, action: Action) -> Bool {
  (design, layout) = (chart.design, chart.layout)
  match request {
    :create(name, extent, symbols) =>
      identical(action, Action.create(name, extent, symbols)) and is_new_motif_name(design, name)
    :set(name, cell, symbol) => action is :set(motif, _, _)
      and action == :set(motif, cell, symbol)
      and means_motif(design, name, motif)
      and design.motifs[motif].extent.has(cell)
      and chart.top_layer(motif, cell) is none
    :place(placing) => grants_placing(chart, placing, action)
    :remove(target) => action is :remove(placement, repeat)
      and repeat == target.repeat
      and means_target(design, target, placement)
    :override(name, cell, symbol) => action is :override(link, _, _)
      and action == :override(link, cell, symbol)
      and means_link(design, name, link)
      and design.motifs.get(design.placements[link.placement].parent) is some(parent)
      and parent.extent.has(cell)
      and chart.top_layer(parent.id, cell)?.placement == link.placement
      and chart.top_layer(parent.id, cell)?.repeat == link.repeat
    :clear(name, cell) => action is :override(link, _, _)
      and action == :override(link, cell, none)
      and means_link(design, name, link)
      and picks(design.placements[link.placement], cell, link.repeat)
      and design.placements[link.placement].override_at(link.repeat, cell) is not none
    :detach(target, copy_name) => action is :detach(link, given_name, stitches, _)
      and given_name == copy_name
      and is_new_motif_name(design, copy_name)
      and means_link(design, target.placement, link)
      and means_target(design, target, link.placement)
      and (target.repeat is not none) == design.placements[link.placement].tiling.is_repeated()
      and link.repeat == (target.repeat else first_repeat)
      and layout.is_shown(design.placements[link.placement], link.repeat)
      and chart.is_snapshot(design.placements[link.placement], link.repeat, stitches)
    :recolour(old_symbol, new_symbol, within) => action is :recolour(recolouring)
      and (recolouring.old_symbol, recolouring.new_symbol) == (old_symbol, new_symbol)
      and match within {
        some(name) => recolouring.within is some(motif) and means_motif(design, name, motif)
        none => recolouring.within is none
      }
  }
}

// `seen` sums up the edits that the chart was worked out from.
pub fn action_for(chart: Chart, seen: Seen, request: Request) -> Action {
  claim if succeeds { grants(chart, request, result) }
  claim if succeeds { chart.design.can_apply(result) }
  claim if succeeds and result is :detach(_, _, _, sent) { identical(sent, Frozen.of(seen)) }

  // No valid request is refused.
  claim every action: Action {
    if grants(chart, request, action) { succeeds }
  }

  design = chart.design
  match request {
    :create(name, extent, symbols) => {
      check_new_motif(design, name)
      :create(name, extent, symbols)
    }
    :set(name, cell, symbol) => {
      motif = find_motif(design, name)
      check_visible(chart, motif, cell, none)
      :set(motif.id, cell, symbol)
    }
    :place(placing) => placing_action(chart, placing)
    :remove(target) => :remove(find_target(design, target).id, target.repeat)
    :override(name, cell, symbol) => {
      placement = find_placement(design, name)
      repeat = pick_repeat(placement, name, cell)
      check_shown(chart, placement, repeat, name)
      if not placement.frame(repeat).covers(cell) { fail Refusal.outside(cell, name) }
      check_visible(chart, design.motifs[placement.parent], cell, placement.id)
      :override(placement.link(repeat), cell, symbol)
    }
    :clear(name, cell) => {
      placement = find_placement(design, name)
      repeat = pick_repeat(placement, name, cell)
      if placement.override_at(repeat, cell) is none { fail Refusal.no_override(cell) }
      :override(placement.link(repeat), cell, none)
    }
    :detach(target, copy_name) => {
      placement = find_target(design, target)
      if target.repeat is none and placement.tiling.is_repeated() {
        fail Refusal.which_repeat(target.word)
      }

      repeat = target.repeat else first_repeat
      check_shown(chart, placement, repeat, target.word)
      check_new_motif(design, copy_name)
      :detach(placement.link(repeat), copy_name, chart.snapshot(placement, repeat), Frozen.of(seen))
    }
    :recolour(old_symbol, new_symbol, motif) => {
      within = motif.map(name => find_motif(design, name).id)
      :recolour(Recolouring { old_symbol, new_symbol, within })
    }
  }
}
