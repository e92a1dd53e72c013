// Checks what a member asks for against the chart on their device, and turns it into an action.
part request_terms

import ./chart { Chart }
import ./design { Design, Motif, Placement }
import ./edits { Action, Link, MotifId, PlacementId, Recolouring }
import ./grid { Cell, Coordinate, Extent, Frame }
import ./history { Seen }
import ./names {
  could_mean_motif, could_mean_placement, means_motif, means_placement, motif_label, motifs_called,
  placement_label, placements_called,
}
import ./refusals { Refusal }
import ./tiling { Repeat, Series, Tiling, first_repeat }

pub data Placing {
  name: Text,
  motif: Text,
  parent: Text,
  row: Coordinate,
  column: Coordinate,
  is_mirrored: Bool = false,
  is_flipped: Bool = false,
  up: Series = Series {},
  across: Series = Series {},
}

// A placement, or one repeat of it. `word` is how the member wrote it.
pub data Target { word: Text, placement: Text, repeat: Repeat? = none }

pub type Request =
  | create(name: Text, extent: Extent, symbols: Map<Cell, Char>)
  | set(motif: Text, cell: Cell, symbol: Char)
  | place(Placing)
  | remove(Target)
  | override(placement: Text, cell: Cell, symbol: Char)
  | clear(placement: Text, cell: Cell)
  | detach(Target, name: Text)
  | recolour(old_symbol: Char, new_symbol: Char, within: Text?)

// `seen` sums up the edits that the chart was worked out from.
pub fn action_for(chart: Chart, seen: Seen, request: Request) -> Action {
  claim if succeeds { grants(chart, request, result) }
  claim if succeeds { chart.design.can_apply(result) }
  claim if succeeds and result is :detach(_, _, _, sent) { identical(sent, Frozen.of(seen)) }

  // No valid request is refused.
  claim every action: Action {
    if grants(chart, request, action) { succeeds }
  }

  design = chart.design
  match request {
    :create(name, extent, symbols) => {
      check_new_motif(design, name)
      :create(name, extent, symbols)
    }
    :set(name, cell, symbol) => {
      motif = find_motif(design, name)
      check_visible(chart, motif, cell, none)
      :set(motif.id, cell, symbol)
    }
    :place(placing) => placing_action(chart, placing)
    :remove(target) => :remove(find_target(design, target).id, target.repeat)
    :override(name, cell, symbol) => {
      placement = find_placement(design, name)
      repeat = pick_repeat(placement, name, :at(cell))
      check_shown(chart, placement, repeat, name)
      if not placement.frame(repeat).covers(cell) { fail Refusal.outside(cell, name) }
      check_visible(chart, design.motifs[placement.parent], cell, placement.id)
      :override(placement.link(repeat), cell, symbol)
    }
    :clear(name, cell) => {
      placement = find_placement(design, name)
      repeat = pick_repeat(placement, name, :at(cell))
      if placement.override_at(repeat, cell) is none { fail Refusal.no_override(cell) }
      :override(placement.link(repeat), cell, none)
    }
    :detach(target, copy_name) => {
      placement = find_target(design, target)
      repeat = pick_repeat(placement, target.word, target.choice())
      check_shown(chart, placement, repeat, target.word)
      check_new_motif(design, copy_name)
      :detach(placement.link(repeat), copy_name, chart.snapshot(placement, repeat), Frozen.of(seen))
    }
    :recolour(old_symbol, new_symbol, motif) => {
      within = motif.map(name => find_motif(design, name).id)
      :recolour(Recolouring { old_symbol, new_symbol, within })
    }
  }
}

fn placing_action(chart: Chart, placing: Placing) -> Action {
  claim if succeeds { grants_placing(chart, placing, result) }
  claim every action: Action {
    if grants_placing(chart, placing, action) { succeeds }
  }

  Placing { name, row, column, is_mirrored, is_flipped, up, across, .. } = placing
  motif = find_motif(chart.design, placing.motif)
  parent = find_motif(chart.design, placing.parent)
  first = Frame { row, column, extent: motif.extent, is_mirrored, is_flipped }
  tiling = Tiling { first, up, across }
  if tiling.spans_too_much() { fail Refusal.too_large }
  check_new_placement(chart.design, name)
  if not tiling.touches(parent.extent) { fail Refusal.off_the_edge }
  if chart.layout.nesting.contents(motif.id).has(parent.id) {
    fail Refusal.inside_itself(placing.parent)
  }

  :place(name, motif.id, parent.id, tiling)
}

// --- Finding what a member named ---

pub fn find_motif(design: Design, name: Str) -> read Motif {
  from design

  claim if succeeds {
    means_motif(design, name, result.id) and identical(design.motifs[result.id], result)
  }

  claim every id: MotifId {
    if means_motif(design, name, id) { succeeds }
  }

  match motifs_called(design, name) {
    [] => fail Refusal.no_motif(name)
    [id] => design.motifs[id]
    several => fail Refusal.ambiguous(several.map(id => motif_label(design, id)))
  }
}

fn find_placement(design: Design, name: Str) -> read Placement {
  from design

  claim if succeeds {
    means_placement(design, name, result.id) and identical(design.placements[result.id], result)
  }

  claim every id: PlacementId {
    if means_placement(design, name, id) { succeeds }
  }

  only_placement(design, name, placements_called(design, name))
}

// Brackets are checked before the name. So if several placements share it, the member is only asked
// to choose among them if one has that repeat, and is otherwise told that there's no such thing.
fn find_target(design: Design, target: Target) -> read Placement {
  from design

  namesakes = placements_called(design, target.placement)
  if target.repeat is some(repeat)
      and namesakes.all(id => chosen_repeat(design.placements[id], :numbered(repeat)) is none) {
    fail Refusal.no_placement(target.word)
  }

  only_placement(design, target.placement, namesakes)
}

fn only_placement(design: Design, name: Str, namesakes: [PlacementId]) -> read Placement {
  from design

  match namesakes {
    [] => fail Refusal.no_placement(name)
    [id] => design.placements[id]
    several => fail Refusal.ambiguous(several.map(id => placement_label(design, id)))
  }
}

// --- Choosing a repeat ---

// How a member says which repeat they mean: by brackets, by a position, or not at all.
type Choice = numbered(Repeat) | at(Cell) | unsaid

fn Target.choice(self) -> Choice {
  if @repeat is some(repeat) { :numbered(repeat) } else { :unsaid }
}

// An ordinary placement takes no brackets, and otherwise means its one repeat.
fn chosen_repeat(placement: Placement, choice: Choice) -> Repeat? {
  if not placement.tiling.is_repeated() {
    return if choice is :numbered(_) { none } else { first_repeat }
  }

  match choice {
    :numbered(repeat) => if placement.has(repeat) { repeat } else { none }
    :at(cell) => placement.repeat_at(cell)
    :unsaid => none
  }
}

fn pick_repeat(placement: Placement, word: Str, choice: Choice) -> Repeat {
  claim if succeeds and choice is :at(cell) { picks(placement, cell, result) }
  claim if choice is :at(cell) and placement.repeat_at(cell) is some(repeat) {
    succeeds and result == repeat
  }

  chosen_repeat(placement, choice) else fail match choice {
    :numbered(_) => Refusal.no_placement(word)
    :at(cell) => Refusal.no_repeat_at(cell, word)
    :unsaid => Refusal.which_repeat(word)
  }
}

// --- Checks ---

fn check_shown(chart: Chart, placement: Placement, repeat: Repeat, name: Str) {
  if not chart.layout.is_shown(placement, repeat) { fail Refusal.suspended(name) }
}

pub fn check_inside(design: Design, motif: Motif, cell: Cell) {
  if not motif.extent.has(cell) { fail Refusal.outside(cell, motif_label(design, motif.id)) }
}

// Refuses a stitch that its maker wouldn't see. `owner` is the placement that it's meant for, if
// any.
fn check_visible(chart: Chart, motif: Motif, cell: Cell, owner: PlacementId?) {
  check_inside(chart.design, motif, cell)
  if chart.top_layer(motif.id, cell) is some(layer) and layer.placement != owner {
    fail Refusal.covered(cell, placement_label(chart.design, layer.placement))
  }
}

fn check_new_motif(design: Design, name: Str) {
  claim succeeds == is_new_motif_name(design, name)

  if not motifs_called(design, name).is_empty() { fail Refusal.name_taken(name) }
}

fn check_new_placement(design: Design, name: Str) {
  claim succeeds == every id: PlacementId { not could_mean_placement(design, name, id) }

  if not placements_called(design, name).is_empty() { fail Refusal.name_taken(name) }
}
