// Checks what a member asks for against the chart on their device, and turns it into an action.
import ./chart { Chart }
import ./design { Design, Motif, Placement }
import ./edits { Action, PlacementId }
import ./grid { Cell, Coordinate, Extent, Frame }
import ./names { motif_label, motifs_called, placement_label, placements_called }

pub data Placing {
  name: Text,
  motif: Text,
  parent: Text,
  row: Coordinate,
  column: Coordinate,
  is_mirrored: Bool = false,
  is_flipped: Bool = false,
}

pub type Request =
  | create(name: Text, extent: Extent, symbols: Map<Cell, Char>)
  | set(motif: Text, cell: Cell, symbol: Char)
  | place(Placing)
  | remove(placement: Text)
  | override(placement: Text, cell: Cell, symbol: Char)
  | clear(placement: Text, cell: Cell)
  | detach(placement: Text, name: Text)

pub type Refusal =
  | no_motif(Text)
  | no_placement(Text)
  | ambiguous(choices: List<Text>)
  | name_taken(Text)
  | outside(Cell, name: Text)
  | covered(Cell, placement: Text)
  | off_the_edge
  | inside_itself(Text)
  | suspended(Text)
  | no_override(Cell)

pub fn Refusal.message(self) -> Text {
  match self {
    :no_motif(name) => "there's no motif called {name} on this device"
    :no_placement(name) => "there's no placement called {name} on this device"
    :ambiguous(choices) => "that name is shared, so write {choices.join(" or ")}"
    :name_taken(name) => "the name {name} is taken"
    :outside(cell, name) => "{cell} is outside {name}"
    :covered(cell, placement) => "{cell} is covered by {placement}, so override it there"
    :off_the_edge => "none of the placement would be on the chart"
    :inside_itself(name) => "that would put {name} inside itself"
    :suspended(name) => "{name} is suspended, and shows no stitches"
    :no_override(cell) => "that placement has no override at {cell}"
  }
}

pub fn find_motif(design: Design, name: Str) -> read Motif {
  from design

  match motifs_called(design, name) {
    [] => fail Refusal.no_motif(name)
    [id] => design.motifs[id]
    several => fail Refusal.ambiguous(several.map(id => motif_label(design, id)))
  }
}

fn find_placement(design: Design, name: Str) -> read Placement {
  from design

  match placements_called(design, name) {
    [] => fail Refusal.no_placement(name)
    [id] => design.placements[id]
    several => fail Refusal.ambiguous(several.map(id => placement_label(design, id)))
  }
}

fn find_shown_placement(chart: Chart, name: Str) -> read Placement {
  from chart

  placement = find_placement(chart.design, name)
  if chart.layout.suspended.has(placement.id) { fail Refusal.suspended(name) }
  placement
}

pub fn check_inside(motif: Motif, cell: Cell) {
  if not motif.extent.has(cell) { fail Refusal.outside(cell, motif.name) }
}

// Refuses a stitch that its maker wouldn't see. `owner` is the placement that it's meant for, if
// any.
fn check_visible(chart: Chart, motif: Motif, cell: Cell, owner: PlacementId?) {
  check_inside(motif, cell)
  if chart.layout.top_layer(motif.id, cell) is some(layer) and layer.placement != owner {
    fail Refusal.covered(cell, placement_label(chart.design, layer.placement))
  }
}

fn placing_action(chart: Chart, placing: Placing) -> Action {
  Placing { name, row, column, is_mirrored, is_flipped, .. } = placing
  motif = find_motif(chart.design, placing.motif)
  parent = find_motif(chart.design, placing.parent)
  frame = Frame { row, column, extent: motif.extent, is_mirrored, is_flipped }
  if not placements_called(chart.design, name).is_empty() { fail Refusal.name_taken(name) }
  if not frame.touches(parent.extent) { fail Refusal.off_the_edge }
  if chart.layout.nesting.contents(motif.id).has(parent.id) {
    fail Refusal.inside_itself(placing.parent)
  }

  :place(name, motif.id, parent.id, frame)
}

fn check_new_motif(design: Design, name: Str) {
  if not motifs_called(design, name).is_empty() { fail Refusal.name_taken(name) }
}

pub fn action_for(chart: Chart, request: Request) -> Action {
  // A detach carries exactly the stitches that its placement shows on the maker's device.
  claim if succeeds and result is :detach(link, _, stitches) {
    any _, placement in chart.design.placements {
      placement.link() == link and chart.is_snapshot(placement, stitches)
    }
  }

  design = chart.design
  match request {
    :create(name, extent, symbols) => {
      check_new_motif(design, name)
      :create(name, extent, symbols)
    }
    :set(name, cell, symbol) => {
      motif = find_motif(design, name)
      check_visible(chart, motif, cell, none)
      :set(motif.id, cell, symbol)
    }
    :place(placing) => placing_action(chart, placing)
    :remove(name) => :remove(find_placement(design, name).id)
    :override(name, cell, symbol) => {
      placement = find_shown_placement(chart, name)
      if not placement.frame.covers(cell) { fail Refusal.outside(cell, name) }
      check_visible(chart, design.motifs[placement.parent], cell, placement.id)
      :override(placement.link(), cell, symbol)
    }
    :clear(name, cell) => {
      placement = find_placement(design, name)
      if not placement.overrides.has(cell) { fail Refusal.no_override(cell) }
      :override(placement.link(), cell, none)
    }
    :detach(name, copy_name) => {
      placement = find_shown_placement(chart, name)
      check_new_motif(design, copy_name)
      :detach(placement.link(), copy_name, chart.snapshot(placement))
    }
  }
}
