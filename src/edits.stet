// The edits that devices exchange. An edit never changes once it's made.
import ./grid { Cell, Extent }
import ./history { Seen }
import ./tiling { Repeat, Tiling, first_repeat }

// A Lamport timestamp. An edit's time is later than that of every edit that its maker held, and the
// device's name breaks ties, so all devices put all edits in one order.
pub data EditId { time: Int, device: Text }

pub EditId is Ordered

pub EditId is Shown {
  fn text(self) -> Text { "{@device}.{@time}" }
}

// Motifs and placements go by the edit that made them, since two members may choose the same name.
pub data MotifId { origin: EditId }
pub data PlacementId { origin: EditId }

// A chart symbol, and the edit that supplied it.
pub data Stitch { symbol: Char, source: EditId }

// A placement's repeat, and the motif that it showed when a member acted on it. Detaching ends a
// link, which is how an edit that was meant for the original is kept away from the copy.
pub data Link { placement: PlacementId, repeat: Repeat = first_repeat, motif: MotifId }

// Turns one symbol into another, within one motif or else throughout the design.
pub data Recolouring { old_symbol: Char, new_symbol: Char, within: MotifId? = none }

pub fn Recolouring.reaches(self, motif: MotifId) -> Bool { @within is none or @within == motif }

pub type Action =
  | create(name: Text, extent: Extent, symbols: Map<Cell, Char>)
  | set(motif: MotifId, cell: Cell, symbol: Char)
  | place(name: Text, motif: MotifId, parent: MotifId, tiling: Tiling)
  // Without a repeat, this removes the whole placement.
  | remove(placement: PlacementId, repeat: Repeat?)
  // The cell is one of the placement's parent. Without a symbol, this clears an override.
  | override(link: Link, cell: Cell, symbol: Char?)
  // The stitches travel with the edit, so that the copy doesn't depend on what else has arrived.
  // `seen` is what its maker held, since the stitches can't show a clear or what it replaced.
  | detach(link: Link, name: Text, stitches: Map<Cell, Stitch>, seen: Frozen<Seen>)
  // This lists no stitches, since it also changes those of earlier edits that its maker didn't
  // hold.
  | recolour(Recolouring)

// Every device, disk and message that holds an edit shares the one in memory. A slow network may
// have it on its way hundreds of times at once.
pub type Edit = Frozen<StampedAction>

pub data StampedAction {
  id: EditId,
  action: Action,
  knew_copy_had_lost: Bool,  // It was made in a copy whose detach its device had already set aside.
}

pub fn new_edit(take id: EditId, take action: Action, knew_copy_had_lost: Bool = false) -> Edit {
  Frozen.of(StampedAction { id, action, knew_copy_had_lost })
}

pub spec fn includes(edits: [Edit], change: Edit) -> Bool {
  any held in edits { identical(held, change) }
}

pub spec fn includes_all(edits: [Edit], changes: [Edit]) -> Bool {
  every change in changes { includes(edits, change) }
}

pub spec fn is_oldest_first(edits: [Edit]) -> Bool { edits.strictly_sorted((a, b) => a.id < b.id) }

pub spec fn makes_motif(edits: [Edit], motif: MotifId) -> Bool {
  any held in edits {
    held.id == motif.origin and held.action is :create(_, _, _) | :detach(_, _, _, _)
  }
}

// If there's a cell, the placement has to cover it.
pub spec fn makes_placement(edits: [Edit], placement: PlacementId, cell: Cell?) -> Bool {
  any held in edits {
    held.id == placement.origin
      and held.action is :place(_, _, _, tiling)
      and (if cell is some(inside) { tiling.covers(inside) })
  }
}

// Everything that the edit names was made by an earlier one among these.
pub spec fn is_grounded(change: Edit, edits: [Edit]) -> Bool {
  match change.action {
    :create(_, _, _) => true
    :set(motif, _, _) => motif.origin < change.id and makes_motif(edits, motif)
    :place(_, motif, parent, _) => motif.origin < change.id
      and makes_motif(edits, motif)
      and parent.origin < change.id
      and makes_motif(edits, parent)
    :remove(placement, _) =>
      placement.origin < change.id and makes_placement(edits, placement, none)
    :override(link, cell, _) => link.placement.origin < change.id
      and makes_placement(edits, link.placement, cell)
      and link.motif.origin < change.id
    :detach(link, _, _, _) => link.placement.origin < change.id
      and makes_placement(edits, link.placement, none)
      and link.motif.origin < change.id
    :recolour(recolouring) => if recolouring.within is some(motif) {
      motif.origin < change.id and makes_motif(edits, motif)
    }
  }
}

// If the edit is a detach, it says that its maker held just these edits.
pub spec fn reports_holding(change: Edit, edits: [Edit]) -> Bool {
  if change.action is :detach(_, _, _, seen) { seen.sums_up(edits) }
}

pub spec fn are_grounded(edits: [Edit]) -> Bool {
  every change in edits { is_grounded(change, edits) }
}

pub proof fn stays_grounded(change: Edit, fewer: [Edit], more: [Edit]) {
  require is_grounded(change, fewer), includes_all(more, fewer)
  claim is_grounded(change, more)
}
