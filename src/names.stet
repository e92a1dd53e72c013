// Members go by names, and edits by ids. If two members choose one name at once, both things are
// kept, and each goes by its full name, such as star@aino.3.
import ./design { Design, Motif, Placement }
import ./edits { EditId, MotifId, PlacementId }
import ./tiling { Repeat }

fn full_name(name: Str, origin: EditId) -> Text { "{name}@{origin}" }

// A script can't put an @ in a name.
spec fn goes_by(wanted: Str, name: Str, origin: EditId) -> Bool {
  full = name.bytes + ['@'] + origin.device.bytes + ['.'] + signed_decimal(origin.time)
  not name.has('@') and (wanted == name or wanted.bytes == full)
}

pub spec fn could_mean_motif(design: Design, name: Str, id: MotifId) -> Bool {
  design.motifs.get(id) is some(motif) and goes_by(name, motif.name, id.origin)
}

pub spec fn could_mean_placement(design: Design, name: Str, id: PlacementId) -> Bool {
  design.placements.get(id) is some(placement)
    and not placement.is_removed
    and goes_by(name, placement.name, id.origin)
}

pub spec fn means_motif(design: Design, name: Str, id: MotifId) -> Bool {
  could_mean_motif(design, name, id) and every other: MotifId {
    if could_mean_motif(design, name, other) { other == id }
  }
}

pub spec fn means_placement(design: Design, name: Str, id: PlacementId) -> Bool {
  could_mean_placement(design, name, id) and every other: PlacementId {
    if could_mean_placement(design, name, other) { other == id }
  }
}

fn is_called(wanted: Str, name: Str, origin: EditId) -> Bool {
  claim result == goes_by(wanted, name, origin)

  (short, qualifier) = wanted.cut('@')
  short == name and (qualifier is none or wanted == full_name(name, origin))
}

pub fn motifs_called(design: Design, name: Str) -> List<MotifId> {
  claim every id: MotifId { result.has(id) == could_mean_motif(design, name, id) }

  // None is listed twice, so a longer list means that the name is shared.
  claim result.size < 2 or result[0] != result[1]

  design.motifs.filter_map((id, motif) => if is_called(name, motif.name, id.origin) {
    id
  } else {
    none
  })
}

// A placement that's removed gives up its name.
pub fn placements_called(design: Design, name: Str) -> List<PlacementId> {
  claim every id: PlacementId { result.has(id) == could_mean_placement(design, name, id) }
  claim result.size < 2 or result[0] != result[1]

  design.placements.filter_map((id, placement) => {
    if not placement.is_removed and is_called(name, placement.name, id.origin) { id } else { none }
  })
}

pub fn motif_label(design: Design, id: MotifId) -> Text {
  name = design.motifs[id].name
  if motifs_called(design, name).all(other => other == id) {
    name
  } else {
    full_name(name, id.origin)
  }
}

// Logs and traces still mention a removed placement, so it has to be told from all its namesakes.
pub fn placement_label(design: Design, id: PlacementId) -> Text {
  Placement { name, is_removed, .. } = design.placements[id]
  is_shared = design.placements.any(
    (_, other) => other.name == name and other.id != id and (is_removed or not other.is_removed)
  )

  if is_shared { full_name(name, id.origin) } else { name }
}

pub fn repeat_label(design: Design, id: PlacementId, repeat: Repeat) -> Text {
  label = placement_label(design, id)
  if design.placements[id].tiling.is_repeated() { "{label}{repeat}" } else { label }
}
