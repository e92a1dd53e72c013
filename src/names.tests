// Members keep choosing the same few names, and refer to things as their device prints them.
import random
import ./group { Group }
import ./playing { ask, attempt, members }

fn motif_labels(design: Design) -> List<Text> {
  design.motifs.map((id, _) => motif_label(design, id))
}

fn choose_request(edit rng: random.Rng, design: Design) -> Text? {
  name = if rng.chance(0.5) { "star" } else { "dot" }
  motifs = motif_labels(design)
  placements = design.placements.filter_map((id, placement) => if placement.is_removed {
    none
  } else {
    placement_label(design, id)
  })

  match rng.below(6) {
    0 => "motif {name} ab"
    1 | 2 => "place {try rng.choice(motifs)} in {try rng.choice(motifs)} at 1,1 as {name}"
    3 => "override {try rng.choice(placements)} 1,1 o"
    4 => "detach {try rng.choice(placements)} as my-{name}"
    else => "remove {try rng.choice(placements)}"
  }
}

fn session_with_namesakes(seed: Int) -> Group {
  var group = Group(members, seed), rng = random.new(seed)
  expect attempt(edit group, "faults loss 30% repeat 20% delay 4 crash 10%") is :done(_)
  for _ in 0..4 {
    for turn in 0..15 {
      member = members[turn % members.size]
      request = choose_request(edit rng, group.device(member).chart().design) else continue
      _ = attempt(edit group, "{member}: {request}")
    }

    expect attempt(edit group, "settle") is :done(_)
  }

  group
}

test "no two placements are printed alike, and a member can use what's printed" (seed: Int) {
  design = session_with_namesakes(seed).device("aino").chart().design
  labels = design.placements.map((id, _) => placement_label(design, id))
  expect Set.of(labels).keys() == labels
  for id, placement in design.placements {
    found = placements_called(design, placement_label(design, id))
    expect if placement.is_removed { found.is_empty() } else { found == [id] }
  }
}

test "a motif goes by a name that's its alone, in traces and refusals too" (seed: Int) {
  var group = session_with_namesakes(seed)
  design = group.device("aino").chart().design
  for id, _ in design.motifs {
    label = motif_label(design, id)
    expect motifs_called(design, label) == [id]
    expect attempt(edit group, "eero: set {label} 2,1 x") == :refused("2,1 is outside {label}")
    expect attempt(edit group, "eero: trace {label} 2,1") == :refused("2,1 is outside {label}")
    expect ask(group, "trace {label} 1,1").starts_with("{label} 1,1 is ")
  }
}
