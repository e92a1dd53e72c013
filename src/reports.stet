// What a member can look at: a chart, the trace of a stitch, the placements and the log.
import unicode
import ./chart { Chart }
import ./design { Design, Motif, Placement }
import ./device { Device }
import ./edits { Edit, EditId, MotifId, are_grounded }
import ./grid { Cell, Frame }
import ./history { History }
import ./names { motif_label, placement_label, repeat_label }
import ./requests { check_inside, find_motif }
import ./script { Query }
import ./set_aside { is_set_aside }
import ./tiling { Repeat, Tiling, first_repeat }

pub fn answer(device: Device, query: Query) -> Text {
  proved require are_grounded(device.history.edits)

  chart = device.chart()
  match query {
    :chart(name) => draw(chart, find_motif(chart.design, name))
    :trace(name, cell) => explain(chart, device.history, find_motif(chart.design, name), cell)
    :status => status(chart, device.history)
    :log => device.history.edits.map(change => "{describe(chart.design, change)}\n").join("")
  }
}

// Rows are numbered on the right. Columns are numbered below, and read downward from 10 on.
fn draw(chart: Chart, motif: Motif) -> Text {
  proved require chart.design.motifs.has(motif.id)

  var text = ""
  for row in reverse 1..=motif.extent.rows {
    for column in reverse 1..=motif.extent.columns {
      text.add("{chart.stitch(motif.id, Cell { row, column }).symbol} ")
    }

    text.add("| {row}\n")
  }

  text + column_numbers(motif.extent.columns)
}

fn column_numbers(columns: Int) -> Text {
  height = "{columns}".size
  numbers = List.filled_by(columns, i => "{columns - i}".pad_start(height))
  var text = "{"--".repeat(columns)}+\n"
  for digit in 0..height {
    line = numbers.map(number => number[digit..digit + 1]).join(" ")
    text.add("{line.trim_end()}\n")
  }

  text
}

fn explain(chart: Chart, history: History, motif: Motif, cell: Cell) -> Text {
  proved require chart.design.motifs.has(motif.id)

  design = chart.design
  check_inside(design, motif, cell)
  found = chart.trace_of(motif.id, cell)
  var text = "{motif_label(design, motif.id)} {cell} is {found.stitch.symbol}\n"
  for step in found.steps {
    name = repeat_label(design, step.placement, step.repeat)
    text.add("  {name} shows {motif_label(design, step.motif)} {step.cell}\n")
  }

  match found.holder {
    :override(placement, repeat) =>
      text.add("  {repeat_label(design, placement, repeat)} overrides it\n")
    // Only a copy has stitches that are older than itself.
    :motif(holder) => if found.stitch.source < holder.origin {
      text.add("  copied by {describe_id(design, history, holder.origin)}\n")
    }
  }

  text + "  supplied by {describe_id(design, history, found.stitch.source)}\n"
}

fn status(chart: Chart, history: History) -> Text {
  design = chart.design
  var rows = List<List<Text>>()
  for id, motif in design.motifs {
    kind = if motif.is_copy() { "copy" } else { "motif" }
    rows.push([kind, motif_label(design, id), "{motif.extent}"])
  }

  for _, placement in design.placements {
    if not placement.is_removed { rows.append(placement_rows(chart, placement)) }
  }

  for change in history.edits {
    if is_set_aside(design, change) {
      rows.push(["set aside", "{change.id}", command_of(design, change)])
    }
  }

  unicode.format_table(rows, [])
}

// A repeated placement has a row of its own, and then one for each repeat that isn't linked.
fn placement_rows(chart: Chart, placement: Placement) -> List<List<Text>> {
  Placement { id, motif, parent, tiling, .. } = placement
  if not tiling.is_repeated() { return [repeat_row(chart, placement, first_repeat)] }
  state = if chart.layout.suspends(placement, motif) { "suspended" } else { "linked" }
  details = "{situation(chart.design, motif, parent, tiling.first)}{repetition(tiling)}"
  var rows: List<List<Text>> = [[state, placement_label(chart.design, id), details]]
  for repeat in placement.altered.keys().sorted() {
    if not placement.is_linked(repeat) { rows.push(repeat_row(chart, placement, repeat)) }
  }

  rows
}

fn repeat_row(chart: Chart, placement: Placement, repeat: Repeat) -> List<Text> {
  design = chart.design
  (label, frame) = (repeat_label(design, placement.id, repeat), placement.frame(repeat))
  if not placement.has(repeat) {
    return ["removed", label, "from {motif_label(design, placement.parent)} at {corner(frame)}"]
  }

  details = situation(design, placement.motif_at(repeat), placement.parent, frame)
  [state_of(chart, placement, repeat), label, details]
}

fn state_of(chart: Chart, placement: Placement, repeat: Repeat) -> Text {
  if not chart.layout.is_shown(placement, repeat) { return "suspended" }
  if placement.is_linked(repeat) { "linked" } else { "detached" }
}

fn situation(design: Design, motif: MotifId, parent: MotifId, frame: Frame) -> Text {
  what = "{motif_label(design, motif)} in {motif_label(design, parent)}"
  "{what} at {corner(frame)}{orientation(frame)}"
}

fn corner(frame: Frame) -> Cell { Cell { row: frame.row, column: frame.column } }

fn orientation(frame: Frame) -> Text {
  var words = ""
  if frame.is_mirrored { words.add(" mirrored") }
  if frame.is_flipped { words.add(" flipped") }
  words
}

fn repetition(tiling: Tiling) -> Text {
  if not tiling.is_repeated() { return "" }
  Tiling { up, across, .. } = tiling
  var words = " repeat {up.count}x{across.count}"
  if up.gap > 0 or across.gap > 0 { words.add(" gap {up.gap}x{across.gap}") }
  words
}

fn describe_id(design: Design, history: History, id: EditId) -> Text {
  change = history.find(id) else panic("a chart only names edits that its device holds")
  describe(design, change)
}

fn describe(design: Design, change: Edit) -> Text { "{change.id}: {command_of(design, change)}" }

// Words an edit as a script would, except that a new motif's stitches are left out.
fn command_of(design: Design, change: Edit) -> Text {
  match change.action {
    :create(name, extent, symbols) =>
      "{if symbols.is_empty() { "blank" } else { "motif" }} {name} {extent}"
    :set(motif, cell, symbol) => "set {motif_label(design, motif)} {cell} {symbol}"
    :place(name, motif, parent, tiling) => {
      what = "{motif_label(design, motif)} in {motif_label(design, parent)}"
      how = "{orientation(tiling.first)}{repetition(tiling)}"
      "place {what} at {corner(tiling.first)} as {name}{how}"
    }
    :remove(placement, none) => "remove {placement_label(design, placement)}"
    :remove(placement, some(repeat)) => "remove {repeat_label(design, placement, repeat)}"
    :override(link, cell, some(symbol)) =>
      "override {placement_label(design, link.placement)} {cell} {symbol}"
    :override(link, cell, none) => "clear {placement_label(design, link.placement)} {cell}"
    :detach(link, name, _, _) =>
      "detach {repeat_label(design, link.placement, link.repeat)} as {name}"
    :recolour(recolouring) => {
      words = "recolour {recolouring.old_symbol} {recolouring.new_symbol}"
      if recolouring.within is some(motif) {
        "{words} in {motif_label(design, motif)}"
      } else {
        words
      }
    }
  }
}
