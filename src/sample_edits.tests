// Helpers for tests that write their edits by hand. Aino makes them all, from time 1 on.
import ./edits { Action, Edit, EditId, MotifId, PlacementId, new_edit }
import ./grid { Extent }

pub const single = Extent { rows: 1, columns: 1 }

pub fn at(time: Int) -> EditId { EditId { time, device: "aino" } }
pub fn motif_id(time: Int) -> MotifId { MotifId { origin: at(time) } }
pub fn placement_id(time: Int) -> PlacementId { PlacementId { origin: at(time) } }

pub fn numbered(actions: [Action]) -> List<Edit> {
  List.filled_by(actions.size, i => new_edit(at(i + 1), actions[i]))
}
