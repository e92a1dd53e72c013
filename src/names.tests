import random
import ./group { Group }
import ./playing { agreed, apart, ask, attempt, members }

test "two placements that were given one name are both kept" (seed: Int) {
  source = """
    {apart}
    aino: place pair in cuff at 1,0 as edge
    eero: place pair in cuff at 1,4 as edge
    heal
    settle
    liisa: override edge@aino.5 1,1 o
    """
  expect agreed(source, seed, "chart cuff").starts_with("b b b o |")
  expect agreed(source, seed, "trace cuff 1,4").contains("edge@eero.5 shows pair 1,1")
}

const namesakes = """
  devices aino eero
  faults loss 40% repeat 20% delay 4 crash 10%
  aino: motif dot ab
  aino: blank cuff 1x2
  aino: place dot in cuff at 1,1 as spot
  eero: motif dot cd
  eero: blank cuff 1x2
  eero: place dot in cuff at 1,1 as spot
  settle
  aino: set dot@eero.1 1,1 x
  aino: override spot@eero.3 1,2 o
  """

test "a trace and a status give the full name of whatever shares one" (seed: Int) {
  expect agreed(namesakes, seed, "trace cuff@eero.2 1,1") == """
    cuff@eero.2 1,1 is x
      spot@eero.3 shows dot@eero.1 1,1
      supplied by aino.4: set dot@eero.1 1,1 x
    """
  expect agreed(namesakes, seed, "trace cuff@eero.2 1,2") == """
    cuff@eero.2 1,2 is o
      spot@eero.3 overrides it
      supplied by aino.5: override spot@eero.3 1,2 o
    """
  expect agreed(namesakes, seed, "status") == """
    motif   dot@aino.1   1x2
    motif   dot@eero.1   1x2
    motif   cuff@aino.2  1x2
    motif   cuff@eero.2  1x2
    linked  spot@aino.3  dot@aino.1 in cuff@aino.2 at 1,1
    linked  spot@eero.3  dot@eero.1 in cuff@eero.2 at 1,1
    """
}

test "the log tells a removed placement from the one that has its name now" (seed: Int) {
  source = """
    {namesakes}
    aino: clear spot@eero.3 1,2
    aino: detach spot@eero.3 as mine
    aino: remove spot@eero.3
    """
  expect agreed(source, seed, "log").ends_with("""
    aino.3: place dot@aino.1 in cuff@aino.2 at 1,1 as spot
    eero.3: place dot@eero.1 in cuff@eero.2 at 1,1 as spot
    aino.4: set dot@eero.1 1,1 x
    aino.5: override spot@eero.3 1,2 o
    aino.6: clear spot@eero.3 1,2
    aino.7: detach spot@eero.3 as mine
    aino.8: remove spot@eero.3
    """)
}

test "a trace tells two removed placements of one name apart" (seed: Int) {
  source = """
    {namesakes}
    aino: detach spot@eero.3 as mine
    aino: remove spot@eero.3
    aino: remove spot
    """
  expect agreed(source, seed, "trace mine 1,2") == """
    mine 1,2 is o
      copied by aino.6: detach spot@eero.3 as mine
      supplied by aino.5: override spot@eero.3 1,2 o
    """
}

fn motif_labels(design: Design) -> List<Text> {
  design.motifs.map((id, _) => motif_label(design, id))
}

fn choose_request(edit rng: random.Rng, design: Design) -> Text? {
  name = if rng.chance(0.5) { "star" } else { "dot" }
  motifs = motif_labels(design)
  placements = design.placements.filter_map((id, placement) => if placement.is_removed {
    none
  } else {
    placement_label(design, id)
  })

  match rng.below(6) {
    0 => "motif {name} ab"
    1 | 2 => "place {try rng.choice(motifs)} in {try rng.choice(motifs)} at 1,1 as {name}"
    3 => "override {try rng.choice(placements)} 1,1 o"
    4 => "detach {try rng.choice(placements)} as my-{name}"
    else => "remove {try rng.choice(placements)}"
  }
}

// Members keep choosing the same few names, and refer to things as their device prints them.
fn session_with_namesakes(seed: Int) -> Group {
  var group = Group(members, seed), rng = random.new(seed)
  expect attempt(edit group, "faults loss 30% repeat 20% delay 4 crash 10%") is :done(_)
  for _ in 0..4 {
    for turn in 0..15 {
      member = members[turn % members.size]
      request = choose_request(edit rng, group.device(member).chart().design) else continue
      _ = attempt(edit group, "{member}: {request}")
    }

    expect attempt(edit group, "settle") is :done(_)
  }

  group
}

test "no two placements are printed alike, and a member can use what's printed" (seed: Int) {
  design = session_with_namesakes(seed).device("aino").chart().design
  labels = design.placements.map((id, _) => placement_label(design, id))
  expect Set.of(labels).keys() == labels
  for id, placement in design.placements {
    found = placements_called(design, placement_label(design, id))
    expect if placement.is_removed { found.is_empty() } else { found == [id] }
  }
}

test "a motif goes by a name that's its alone, in traces and refusals too" (seed: Int) {
  var group = session_with_namesakes(seed)
  design = group.device("aino").chart().design
  for id, _ in design.motifs {
    label = motif_label(design, id)
    expect motifs_called(design, label) == [id]
    expect attempt(edit group, "eero: set {label} 2,1 x") == :refused("2,1 is outside {label}")
    expect attempt(edit group, "eero: trace {label} 2,1") == :refused("2,1 is outside {label}")
    expect ask(group, "trace {label} 1,1").starts_with("{label} 1,1 is ")
  }
}
