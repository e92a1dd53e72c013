// Members go by names, and edits by ids. If two members choose one name at once, both things are
// kept, and each goes by its full name, such as star@aino.3.
import ./design { Design, Motif, Placement }
import ./edits { EditId, MotifId, PlacementId }

fn full_name(name: Str, origin: EditId) -> Text { "{name}@{origin}" }

fn is_called(wanted: Str, name: Str, origin: EditId) -> Bool {
  (short, qualifier) = wanted.cut('@')
  short == name and (qualifier is none or wanted == full_name(name, origin))
}

pub fn motifs_called(design: Design, name: Str) -> List<MotifId> {
  design.motifs.filter_map((id, motif) => if is_called(name, motif.name, id.origin) {
    id
  } else {
    none
  })
}

// A placement that's removed gives up its name.
pub fn placements_called(design: Design, name: Str) -> List<PlacementId> {
  design.placements.filter_map((id, placement) => {
    if not placement.is_removed and is_called(name, placement.name, id.origin) { id } else { none }
  })
}

pub fn motif_label(design: Design, id: MotifId) -> Text {
  name = design.motifs[id].name
  if motifs_called(design, name).all(other => other == id) {
    name
  } else {
    full_name(name, id.origin)
  }
}

pub fn placement_label(design: Design, id: PlacementId) -> Text {
  name = design.placements[id].name
  if placements_called(design, name).all(other => other == id) {
    name
  } else {
    full_name(name, id.origin)
  }
}
