// Expands motifs into the stitches that are knitted, and traces each to the edit that supplied it.
import ./design { Design, Placement }
import ./edits { MotifId, PlacementId, Stitch, are_grounded }
import ./grid { Cell }
import ./history { History, same_edits_give_same_history }
import ./layout { Layer, Layout }
import ./tiling { Repeat }

pub type Chart { pub readonly design: Design, pub readonly layout: Layout }
  claim @layout.is_layout_of(@design)

pub fn Chart.of(history: History) -> Chart {
  proved require are_grounded(history.edits)
  claim never panics
  claim terminates
  claim identical(result.design, Design.of(history.edits))
  claim result.design.is_made_by(history.edits)

  design = Design.of(history.edits)
  layout = Layout.of(design)
  Chart { design, layout }
}

// Devices that hold the same edits show the same stitches and suspend the same repeats.
pub proof fn same_edits_give_same_chart(a: History, b: History) {
  require every held in a.edits { b.holds(held) }
  require every held in b.edits { a.holds(held) }
  require are_grounded(a.edits), are_grounded(b.edits)
  claim identical(Chart.of(a), Chart.of(b))

  same_edits_give_same_history(a, b)
}

pub fn Chart.top_layer(self, motif: MotifId, cell: Cell) -> Layer? {
  @layout.top_layer(@design, motif, cell)
}

// The rule for linked repeats. Each shows what its motif shows, except where it's overridden.
spec fn Chart.shown(self, motif: MotifId, cell: Cell) -> Stitch? {
  decreases @layout.nesting.height(motif)

  layer = @top_layer(motif, cell) else return @design.motifs.get(motif)?.stitch(cell)
  placement = try @design.placements.get(layer.placement)
  if placement.override_at(layer.repeat, cell) is some(override) { return override }
  @shown(layer.motif, layer.frame.inner_cell(cell))
}

// A step from a motif into one that's placed in it.
pub data Step { placement: PlacementId, repeat: Repeat, motif: MotifId, cell: Cell }

// What holds a stitch, at the end of a trace.
pub type Holder = motif(MotifId) | override(PlacementId, Repeat)

pub data Trace { stitch: Stitch, steps: List<Step>, holder: Holder }

// Returns the motif and the cell that the first `count` steps lead to.
spec fn spot_after(top: MotifId, top_cell: Cell, steps: [Step], count: Int) -> (MotifId, Cell) {
  if steps.get(count - 1) is some(step) { (step.motif, step.cell) } else { (top, top_cell) }
}

// The step enters the placement that's on top at this spot, which has no override there.
spec fn Chart.leads(self, spot: (MotifId, Cell), step: Step) -> Bool {
  (motif, cell) = spot
  @top_layer(motif, cell) is some(layer)
    and @design.placements.get(layer.placement) is some(placement)
    and placement.override_at(layer.repeat, cell) is none
    and step == Step {
      placement: layer.placement,
      repeat: layer.repeat,
      motif: layer.motif,
      cell: layer.frame.inner_cell(cell),
    }
}

// The stitch that shows at this spot is stored in the holder itself.
spec fn Chart.holds(self, spot: (MotifId, Cell), holder: Holder, stitch: Stitch) -> Bool {
  (motif, cell) = spot
  on_top = @top_layer(motif, cell)
  match holder {
    :motif(id) => id == motif and on_top is none and @design.motifs.get(id)?.stitch(cell) == stitch
    :override(id, repeat) => on_top?.placement == id
      and on_top?.repeat == repeat
      and @design.placements.get(id)?.override_at(repeat, cell) == stitch
  }
}

pub fn Chart.trace_of(self, top: MotifId, top_cell: Cell) -> Trace {
  proved require @design.motifs.has(top)
  claim never panics
  claim result.stitch == @shown(top, top_cell)

  // Each step goes on from the one before, and the last one reaches the stitch's holder.
  claim every i, step in result.steps { @leads(spot_after(top, top_cell, result.steps, i), step) }
  claim @holds(
    spot_after(top, top_cell, result.steps, result.steps.size),
    result.holder,
    result.stitch,
  )
  claim terminates

  var motif = top, cell = top_cell, steps = List<Step>()
  while @top_layer(motif, cell) is some(layer) {
    invariant @shown(motif, cell) == @shown(top, top_cell)
    invariant @design.motifs.has(motif)
    invariant (motif, cell) == spot_after(top, top_cell, steps, steps.size)
    invariant every i, step in steps { @leads(spot_after(top, top_cell, steps, i), step) }
    decreases @layout.nesting.height(motif)

    if @design.placements[layer.placement].override_at(layer.repeat, cell) is some(stitch) {
      return Trace { stitch, steps, holder: :override(layer.placement, layer.repeat) }
    }

    cell = layer.frame.inner_cell(cell)
    motif = layer.motif
    steps.push(Step { placement: layer.placement, repeat: layer.repeat, motif, cell })
  }

  Trace { stitch: @design.motifs[motif].stitch(cell), steps, holder: :motif(motif) }
}

pub fn Chart.stitch(self, motif: MotifId, cell: Cell) -> Stitch {
  proved require @design.motifs.has(motif)
  claim result == @shown(motif, cell)

  @trace_of(motif, cell).stitch
}

// What a repeat shows at a cell of its parent, if nothing else covers it.
spec fn Chart.shown_by(self, placement: Placement, repeat: Repeat, cell: Cell) -> Stitch? {
  frame = placement.frame(repeat)
  if not frame.covers(cell) { return none }
  placement.override_at(repeat, cell)
    else @shown(placement.motif_at(repeat), frame.inner_cell(cell))
}

// Only a later placement can hide any of a repeat that's shown. Its neighbors make no difference.
pub proof fn each_repeat_charts_by_itself(
  chart: Chart,
  id: PlacementId,
  repeat: Repeat,
  cell: Cell,
) {
  require chart.design.placements.has(id)

  spec placement = chart.design.placements[id]

  require chart.layout.is_over(placement, repeat, placement.parent, cell)
  require every _, later in chart.design.placements {
    every other: Repeat {
      if id.origin < later.id.origin {
        not chart.layout.is_over(later, other, placement.parent, cell)
      }
    }
  }

  claim chart.stitch(placement.parent, cell) == chart.shown_by(placement, repeat, cell)

  layer = Layer {
    placement: id,
    repeat,
    motif: placement.motif_at(repeat),
    frame: placement.frame(repeat),
  }

  prove chart.top_layer(placement.parent, cell) == layer
  prove chart.shown(placement.parent, cell) == chart.shown_by(placement, repeat, cell)
}

// Laid upright in the repeat's frame, these stitches are just the ones that it shows.
pub spec fn Chart.is_snapshot(
  self,
  placement: Placement,
  repeat: Repeat,
  stitches: Map<Cell, Stitch>,
) -> Bool {
  frame = placement.frame(repeat)
  every cell: Cell {
    if frame.covers(cell) {
      stitches.get(frame.upright().inner_cell(cell)) == @shown_by(placement, repeat, cell)
    }
  }
}

// Returns a repeat's stitches as they look now, mirrored and overridden, for a detached copy.
// That includes any that another placement covers, or that hang over the parent's edge.
pub fn Chart.snapshot(self, placement: Placement, repeat: Repeat) -> Map<Cell, Stitch> {
  proved require @design.motifs.has(placement.motif_at(repeat))
  claim @is_snapshot(placement, repeat, result)

  (motif, frame) = (placement.motif_at(repeat), placement.frame(repeat))
  var stitches = Map<Cell, Stitch>()
  cells = frame.cells()
  for at, cell in cells {
    invariant every done in cells[..at] {
      stitches.get(frame.upright().inner_cell(done)) == @shown_by(placement, repeat, done)
    }

    stitches[frame.upright().inner_cell(cell)] =
      placement.override_at(repeat, cell) else @stitch(motif, frame.inner_cell(cell))
  }

  stitches
}
