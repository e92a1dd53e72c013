// Members act at random while their network and devices fail. After each step, every running device
// has to show what the model does for the edits that it holds.
import random
import ./chart { Chart }
import ./device { Device }
import ./grid { Cell }
import ./group { Group }
import ./model { Grid, Made, Mark, Model, Placed }
import ./playing { attempt, members }
import ./random_edits { Focus, Wish, choose }
import ./reports

type Run {
  group: Group,
  rng: random.Rng,
  focus: Focus,
  made: List<Made> = [],
  once_held: Map<Text, Set<Text>> = Map(),
  sights: Set<Text> = Set(),  // the kinds of thing that have happened
}

fn held_by(device: Device) -> Set<Text> {
  Set.of(device.history.edits.map(change => "{change.id}"))
}

fn Run.known(self, held: Set<Text>) -> List<Made> {
  @made.filter(made => held.has(made.id)).sorted_by(made => made.order)
}

fn Run.act(edit self, member: Str) {
  held = held_by(@group.device(member)) catch _ { return }
  known = @known(held)
  time = (known.last()?.order.0 else 0) + 1
  id = "{member}.{time}"
  wish = choose(edit @rng, @focus, Model(known), "{member}-{time}", id) else return
  Wish { line, deed } = wish
  objection = Model(known).objection(deed)
  expect (attempt(edit @group, "{member}: {line}") is :done(_)) == (objection is none)
  if objection is some(reason) {
    @sights.add("refused: {reason.name}")
  } else {
    words = match deed {
      :created(name, grid) => "motif {name} {grid.size}x{grid[0].size}"
      else => line
    }

    @made.push(Made { id, order: (time, member), words, deed, depends_on: held })
    @sights.add(line.cut(' ').0)
    if Model(known).is_in_losing_copy(deed) { @sights.add("a knowing {line.cut(' ').0}") }
  }
}

fn Run.step(edit self) {
  member = members[@rng.below(members.size)]
  line: Text = match @rng.below(30) {
    0 => "split {member}"
    1 => "heal"
    2 => "crash {member}"
    3 | 4 => "restart {member}"
    5 => "settle"
    6..=8 => "tick 3"
    else => return @act(member)
  }

  expect attempt(edit @group, line) is :done(_)
}

// Compares a running device with the model, unless it holds the same edits as the last time.
fn Run.inspect(edit self, member: Str) {
  device = copy (@group.device(member) catch _ { return })
  (held, earlier) = (held_by(device), @once_held.get(member) else Set())
  if held == earlier { return }
  expected = Model(@known(held))
  check_holdings(held, earlier, expected)
  @once_held[member] = held

  // Each query replays the history, so only one motif is printed and traced at a time.
  motif = @rng.choice(expected.motifs()) else panic("the first edit makes a motif")
  check_device(device, expected, motif)
  @sights.extend(
    conflict_sights(expected) + repeat_sights(expected) + trace_sights(expected, motif)
  )
}

// --- What a device has to show ---

// No edit is lost or made up, and none arrives without all that its maker held.
fn check_holdings(held: Set<Text>, earlier: Set<Text>, expected: Model) {
  expect held.has_all(earlier)
  expect expected.made.size == held.size
  expect expected.made.all(made => held.has_all(made.depends_on))
}

fn check_device(device: Device, expected: Model, motif: Str) {
  (chart, shown) = (device.chart(), expected.shown())
  check_suspensions(chart, expected, shown)
  check_stitches(chart, expected, shown)
  check_status(device, expected, shown)
  grid = expected.expand(motif, shown)
  check_drawing(device, motif, grid)
  check_traces(device, expected, motif, grid)
}

fn check_suspensions(chart: Chart, expected: Model, shown: [Placed]) {
  suspended =
    chart.layout.suspended.map(inclusion => chart.design.placements[inclusion.placement].name)
  hidden = expected.placements().filter(placed => not shown.has(placed))
  expect suspended == Set.of(hidden.map(placed => placed.whole_name())).keys()
}

fn check_stitches(chart: Chart, expected: Model, shown: [Placed]) {
  expect chart.design.motifs.map((_, motif) => motif.name) == expected.motifs()
  for id, motif in chart.design.motifs {
    grid = List.filled_by(motif.extent.rows, row => List.filled_by(motif.extent.columns, column => {
      stitch = chart.stitch(id, Cell { row: row + 1, column: column + 1 })
      Mark { symbol: stitch.symbol, source: "{stitch.source}" }
    }))

    painted = expected.expand(motif.name, shown)
    expect grid == painted.map(marks => marks.map(mark => Mark { ..mark, route: [] }))
  }
}

fn check_status(device: Device, expected: Model, shown: [Placed]) {
  printed = reports.answer(device, :status)
  expect printed.lines().map(line => line.words().list().join(" ")) == expected.status(shown)
}

fn check_drawing(device: Device, motif: Str, grid: Grid) {
  var rows = ""
  for up, marks in reverse grid {
    rows.add("{marks.reversed().map(mark => "{mark.symbol} ").join("")}| {up + 1}\n")
  }

  expect reports.answer(device, :chart(motif)).cut('-').0 == rows
}

fn check_traces(device: Device, expected: Model, motif: Str, grid: Grid) {
  for up, marks in grid {
    for left, mark in marks {
      cell = Cell { row: up + 1, column: left + 1 }
      expect reports.answer(device, :trace(motif, cell))
        == "{motif} {cell} is {mark.symbol}\n{expected.account_of(mark)}"
    }
  }
}

// --- What a run has met, so that the tests can tell that it tried enough ---

fn conflict_sights(model: Model) -> List<Text> {
  var sights = model.made.filter_map(made => model.why_set_aside(made))
  if model.shown() != model.placements() { sights.push("a suspension") }
  sights
}

fn repeat_sights(model: Model) -> List<Text> {
  rows = model.status(model.shown()).filter(row => row.contains("[") or row.contains(" repeat "))
  ["linked", "suspended", "detached", "removed", "set aside"]
    .filter(state => rows.any(row => row.starts_with(state)))
    .map(state => "repeats: {state}")
}

fn trace_sights(model: Model, motif: Str) -> List<Text> {
  var sights = List<Text>()
  for mark in model.expand(motif, model.shown()).flat_map(row => row) {
    last = mark.route.last() else continue
    if mark.route.size > 1 and last.ends_with("overrides it") { sights.push("a nested override") }
    if mark.route.count(line => line.contains(" shows ")) > 1 { sights.push("a deep trace") }
    if model.account_of(mark).contains(": recolour ") {
      for way in ["shows", "overrides it", "copied by"] {
        if last.contains(way) { sights.push("recoloured: {way}") }
      }
    }
  }

  sights
}

// --- The runs ---

fn simulate_run(seed: Int, steps: Int, focus: Focus) -> Set<Text> {
  var run = Run { group: Group(members, seed), rng: random.new(seed), focus }
  expect attempt(edit run.group, "faults loss 30% repeat 20% delay 4 crash 10%") is :done(_)
  for _ in 0..steps {
    run.step()
    for member in members { run.inspect(member) }
  }

  for member in members {
    expect attempt(edit run.group, "restart {member}") is :done(_)
  }

  expect attempt(edit run.group, "heal") is :done(_)
  expect attempt(edit run.group, "settle") is :done(_)
  for member in members {
    run.inspect(member)
    expect held_by(run.group.device(member)).size == run.made.size
  }

  run.sights
}

// The seeds are fixed, so that a test can say what its runs have to meet.
fn simulate_many(steps: Int, focus: Focus) -> Set<Text> {
  var sights = Set<Text>()
  for seed in 0..20 { sights.add_all(simulate_run(seed, steps, focus)) }
  sights
}

test "every device agrees with the model at every step" (seed: Int) {
  _ = simulate_run(seed, 80, :everything)
}

test "longer runs agree too, and meet every kind of edit and conflict" {
  set_time_limit(120s)
  sights = simulate_many(250, :everything)
  expect sights.keys().sorted() == [
    "a deep trace",
    "a knowing place",
    "a knowing set",
    "a losing copy",
    "a losing copy's override",
    "a losing copy's place",
    "a losing copy's set",
    "a nested override",
    "a suspension",
    "an unseen clear after",
    "an unseen clear before",
    "an unseen override after",
    "an unseen override before",
    "clear",
    "detach",
    "motif",
    "override",
    "place",
    "refused: covered",
    "refused: inside_itself",
    "refused: name_taken",
    "refused: no_override",
    "refused: off_the_edge",
    "refused: outside",
    "refused: removed",
    "refused: suspended",
    "remove",
    "set",
  ]
}

test "status lists just what each detach missed, in every way that an edit can miss one" {
  set_time_limit(120s)
  sights = simulate_many(150, :detaching)
  for kind in ["override", "clear"] {
    expect sights.has("an unseen {kind} before")
    expect sights.has("an unseen {kind} after")
    expect sights.has("a losing copy's {kind}")
  }
}

test "repeats behave as so many placements of their own, however edits merge" (seed: Int) {
  set_time_limit(120s)
  _ = simulate_run(seed, 60, :repeating)
}

test "longer runs with repeats agree too, and meet every state of a repeat" {
  set_time_limit(120s)
  sights = simulate_many(200, :repeating)
  for state in ["linked", "suspended", "detached", "removed", "set aside"] {
    expect sights.has("repeats: {state}")
  }

  for sight in ["refused: in_a_gap", "refused: which_repeat", "a losing copy", "a deep trace"] {
    expect sights.has(sight)
  }
}

test "recolours act at their place in the order of edits, on every device" (seed: Int) {
  set_time_limit(120s)
  _ = simulate_run(seed, 60, :recolouring)
}

test "longer runs with recolours agree too, and trace them to motifs, overrides and copies" {
  set_time_limit(120s)
  sights = simulate_many(200, :recolouring)
  for way in ["shows", "overrides it", "copied by"] { expect sights.has("recoloured: {way}") }
}

test "status lists just the changes to a copy that were made before it was known to lose" (
  seed: Int,
) {
  set_time_limit(120s)
  _ = simulate_run(seed, 100, :copies)
}

test "longer runs agree too, and change losing copies in every way, knowingly or not" {
  set_time_limit(120s)
  sights = simulate_many(150, :copies)
  for kind in ["set", "recolour", "place"] {
    expect sights.has("a losing copy's {kind}")
    expect sights.has("a knowing {kind}")
  }
}
