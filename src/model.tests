// A slow model of the spec, which calls nothing of the program's. It paints whole grids where the
// program follows one stitch, and searches the edits where the program replays them. Its names are
// never shared, and its rows and columns count from 0.

// `source` is an edit's id, as the program prints it. `route` is how the stitch got to its grid, as
// the lines of a trace.
pub data Mark { symbol: Char, source: Text, route: List<Text> = [] }
pub type Grid = List<List<Mark>>

pub data Placed {
  name: Text,
  motif: Text,
  parent: Text,
  row: Int,
  column: Int,
  is_mirrored: Bool,
  is_flipped: Bool,
}

// A repeated placement is just so many ordinary ones, with names such as field[2,3].
pub data Repeated { whole: Placed, words: Text, repeats: List<Placed> }

// Each pair is upward and then across.
pub fn Repeated.new(whole: Placed, motif: Grid, counts: (Int, Int), gaps: (Int, Int)) -> Repeated {
  var repeats = List<Placed>(), row = whole.row
  for up in 1..=counts.0 {
    var column = whole.column
    for across in 1..=counts.1 {
      repeats.push(Placed { ..whole, name: "{whole.name}[{up},{across}]", row, column })
      column += motif[0].size + gaps.1
    }

    row += motif.size + gaps.0
  }

  var words = " repeat {counts.0}x{counts.1}"
  if gaps != (0, 0) { words.add(" gap {gaps.0}x{gaps.1}") }
  Repeated { whole, words, repeats }
}

pub fn Placed.whole_name(self) -> Text { @name.cut('[').0 }

pub type Deed =
  | created(name: Text, Grid)
  | set(motif: Text, row: Int, column: Int, Mark)
  | placed(Placed)
  | repeated(Repeated)
  | removed(placement: Text)
  | overrode(placement: Text, showing: Text, row: Int, column: Int, Mark?)
  | detached(placement: Text, showing: Text, name: Text, seen: Grid)
  | recoloured(within: Text?, symbol: Char, Mark)

pub fn Deed.placings(self) -> List<Placed> {
  match self {
    :placed(placed) => [placed]
    :repeated(repeated) => repeated.repeats
    else => []
  }
}

// `words` is the edit as a log has it, and `depends_on` is all that its maker held.
pub data Made { id: Text, order: (Int, Text), words: Text, deed: Deed, depends_on: Set<Text> }

// What one device knows, in the agreed order.
pub data Model { made: List<Made>, deeds: List<Deed> }

pub fn Model.new(made: [Made]) -> Model { Model { made, deeds: made.map(one => one.deed) } }

fn Made.logged(self) -> Text { "{@id}: {@words}" }

pub fn Model.motifs(self) -> List<Text> {
  @deeds.filter_map(deed => match deed {
    :created(name, _) | :detached(_, _, name, _) => name
    else => none
  })
}

pub fn Model.placings(self) -> List<Placed> { @deeds.flat_map(deed => deed.placings()) }

pub fn Model.is_removed(self, placed: Placed) -> Bool {
  @deeds.has(:removed(placed.name)) or @deeds.has(:removed(placed.whole_name()))
}

fn Model.has_repeated(self, name: Str) -> Bool {
  @deeds.any(
    deed => deed is :repeated(repeated)
      and repeated.whole.name == name
      and not @is_removed(repeated.whole)
  )
}

// The placements that nobody has removed, each with the motif or copy that it shows now.
pub fn Model.placements(self) -> List<Placed> {
  var placements = List<Placed>()
  for placed in @placings() {
    if not @is_removed(placed) {
      // A copy holds what its maker saw, so it isn't mirrored again.
      motif = @last_copy(placed.name, placed.motif)
      detached = Placed { ..placed, motif, is_mirrored: false, is_flipped: false }
      placements.push(if motif == placed.motif { placed } else { detached })
    }
  }

  placements
}

fn Model.last_copy(self, placement: Str, motif: Str) -> Text {
  for deed in @deeds {
    if deed is :detached(target, showing, name, _) and target == placement and showing == motif {
      return @last_copy(placement, name)
    }
  }

  motif
}

pub fn is_within(inner: Str, outer: Str, shown: [Placed]) -> Bool {
  inner == outer
    or shown.any(placed => placed.parent == outer and is_within(inner, placed.motif, shown))
}

pub fn Model.shown(self) -> List<Placed> {
  var shown = List<Placed>()
  for placed in @placements() {
    if not is_within(placed.parent, placed.motif, shown) { shown.push(placed) }
  }

  shown
}

fn repainted(grid: Grid, mark: Mark, is_chosen: fn(Mark) -> Bool) -> Grid {
  grid.map(marks => marks.map(was => if is_chosen(was) { mark } else { was }))
}

pub fn Model.expand(self, motif: Str, shown: [Placed]) -> Grid {
  var grid: Grid = []
  for made in @made {
    match made.deed {
      :created(name, start) if name == motif => grid = start
      :detached(_, _, name, seen) if name == motif => {
        route: List<Text> = ["copied by {made.logged()}"]
        grid = seen.map(marks => marks.map(mark => Mark { ..mark, route }))
      }
      :set(name, row, column, mark) if name == motif => grid[row][column] = mark
      :recoloured(some(name), symbol, mark) if name == motif =>
        grid = repainted(grid, mark, was => was.symbol == symbol)
      // So far, only a stitch that's still as it was copied has a route.
      :recoloured(none, symbol, mark) =>
        grid = repainted(grid, mark, was => was.symbol == symbol and was.route.is_empty())
      else => {}
    }
  }

  for placed in shown.filter(placed => placed.parent == motif) {
    for up, marks in @look(placed, shown) {
      for left, mark in marks {
        (row, column) = (placed.row + up, placed.column + left)
        if 0 <= row < grid.size and 0 <= column < grid[0].size { grid[row][column] = mark }
      }
    }
  }

  grid
}

pub fn Model.look(self, placed: Placed, shown: [Placed]) -> Grid {
  var grid = @expand(placed.motif, shown)
  for row in 0..grid.size {
    for column in 0..grid[row].size {
      step = "{placed.name} shows {placed.motif} {row + 1},{column + 1}"
      grid[row][column].route.insert(0, step)
    }
  }

  if placed.is_flipped { grid.reverse() }
  if placed.is_mirrored { grid = grid.map(marks => marks.reversed()) }
  linked = grid
  route: List<Text> = ["{placed.name} overrides it"]
  for deed in @deeds {
    if deed is :recoloured(within, symbol, mark) and (within is none or within == placed.parent) {
      grid =
        repainted(grid, Mark { ..mark, route }, was => was.symbol == symbol and was.route == route)
    }

    :overrode(name, showing, row, column, mark) = deed else continue
    if name == placed.name and showing == placed.motif {
      (up, left) = (row - placed.row, column - placed.column)
      overridden = mark.map(stitch => Mark { ..stitch, route })
      grid[up][left] = overridden else linked[up][left]
    }
  }

  grid
}

// Returns what a trace prints after its first line.
pub fn Model.account_of(self, mark: Mark) -> Text {
  supplier = @made.first_where(made => made.id == mark.source) else panic("nobody supplied it")
  (mark.route + ["supplied by {supplier.logged()}"]).map(line => "  {line}\n").join("")
}

// Returns the detach that ended a placement's link to a motif or a copy.
fn Model.first_detach(self, placement: Str, motif: Str) -> Made? {
  @made.first_where(
    made => made.deed is :detached(target, showing, _, _)
      and target == placement
      and showing == motif
  )
}

// Whether the placement showed this motif at some time. It never shows a losing copy.
fn Model.has_shown(self, placement: Str, motif: Str) -> Bool {
  @made.any(made => match made.deed {
    :placed(_) | :repeated(_) =>
      made.deed.placings().any(placed => placed.name == placement and placed.motif == motif)
    :detached(target, showing, name, _) => target == placement
      and name == motif
      and @first_detach(target, showing)?.id == made.id
      and @has_shown(target, showing)
    else => false
  })
}

// Whether the deed is a set, a recolour or a placement in a copy that its placement never showed.
pub fn Model.is_in_losing_copy(self, deed: Deed) -> Bool {
  motif = match deed {
    :set(name, _, _, _) | :recoloured(some(name), _, _) => name
    :placed(placed) | :repeated(Repeated { whole: placed, .. }) => placed.parent
    else => return false
  }

  @deeds.any(
    other => other is :detached(placement, _, name, _)
      and name == motif
      and not @has_shown(placement, name)
  )
}

// Returns why an edit is set aside, if it is.
pub fn Model.why_set_aside(self, made: Made) -> Text? {
  match made.deed {
    :detached(placement, _, name, _) => if not @has_shown(placement, name) {
      return "a losing copy"
    }
    :overrode(placement, showing, _, _, mark) => {
      kind = if mark is none { "clear" } else { "override" }
      if not @has_shown(placement, showing) { return "a losing copy's {kind}" }
      detach = try @first_detach(placement, showing)
      if not detach.depends_on.has(made.id) {
        return "an unseen {kind} {if made.order < detach.order { "before" } else { "after" }}"
      }
    }
    else => if @is_in_losing_copy(made.deed) {
      maker = Model(@made.filter(other => made.depends_on.has(other.id)))
      if not maker.is_in_losing_copy(made.deed) { return "a losing copy's {made.words.cut(' ').0}" }
    }
  }

  none
}

fn Model.state(self, placed: Placed, shown: [Placed]) -> Text {
  if not shown.has(placed) { return "suspended" }
  if @placings().has(placed) { "linked" } else { "detached" }
}

pub fn Placed.orientation(self) -> Text {
  "{if @is_mirrored { " mirrored" } else { "" }}{if @is_flipped { " flipped" } else { "" }}"
}

fn Placed.spot(self) -> Text { "{@parent} at {@row + 1},{@column + 1}" }
fn Placed.listed(self) -> Text { "{@name} {@motif} in {@spot()}{@orientation()}" }

fn Model.repeated_status(
  self,
  repeated: Repeated,
  placements: [Placed],
  shown: [Placed],
) -> List<Text> {
  var lines = List<Text>(), state = "linked"
  for repeat in repeated.repeats {
    if placements.first_where(now => now.name == repeat.name) is some(placed) {
      if not shown.has(placed) { state = "suspended" }
      if placed != repeat { lines.push("detached {placed.listed()}") }
    } else {
      lines.push("removed {repeat.name} from {repeat.spot()}")
    }
  }

  lines.insert(0, "{state} {repeated.whole.listed()}{repeated.words}")
  lines
}

// Returns the lines of a status, with one space between their columns.
pub fn Model.status(self, shown: [Placed]) -> List<Text> {
  var lines = @deeds.filter_map(deed => match deed {
    :created(name, grid) => "motif {name} {grid.size}x{grid[0].size}"
    :detached(_, _, name, grid) => "copy {name} {grid.size}x{grid[0].size}"
    else => none
  })

  placements = @placements()
  for deed in @deeds {
    if deed is :placed(made)
        and placements.first_where(now => now.name == made.name) is some(placed) {
      lines.push("{@state(placed, shown)} {placed.listed()}")
    }

    if deed is :repeated(repeated) and not @is_removed(repeated.whole) {
      lines.append(@repeated_status(repeated, placements, shown))
    }
  }

  for made in @made {
    if @why_set_aside(made) is not none { lines.push("set aside {made.id} {made.words}") }
  }

  lines
}

pub type Objection =
  | name_taken
  | removed
  | suspended
  | outside
  | covered
  | off_the_edge
  | inside_itself
  | no_override
  | in_a_gap
  | which_repeat

fn is_on(grid: Grid, row: Int, column: Int) -> Bool { grid.get(row)?.get(column) is not none }

// Returns the step into the placement that's on top, such as "left overrides it".
fn first_step(grid: Grid, row: Int, column: Int) -> Text? {
  step = try grid[row][column].route.first()
  if step.starts_with("copied by") { none } else { step }
}

// Returns the repeat of a placement that a position picks.
pub fn Model.repeat_at(self, name: Str, row: Int, column: Int) -> Placed? {
  @placements().first_where(
    placed => placed.whole_name() == name
      and is_on(@expand(placed.motif, []), row - placed.row, column - placed.column)
  )
}

// Returns why a device that knows this much has to refuse a deed. It has to accept any other.
pub fn Model.objection(self, deed: Deed) -> Objection? {
  shown = @shown()
  match deed {
    :created(name, _) => if @motifs().has(name) { return :name_taken }
    :set(motif, row, column, _) => {
      grid = @expand(motif, shown)
      if not is_on(grid, row, column) { return :outside }
      if first_step(grid, row, column) is not none { return :covered }
    }
    :placed(placed) | :repeated(Repeated { whole: placed, .. }) => {
      if @placements().any(other => other.name == placed.name) or @has_repeated(placed.name) {
        return :name_taken
      }

      if is_within(placed.parent, placed.motif, shown) { return :inside_itself }
      before = @expand(placed.parent, shown)
      if @expand(placed.parent, shown + deed.placings()) == before { return :off_the_edge }
    }
    :removed(name) => if @deeds.has(deed) or @deeds.has(:removed(name.cut('[').0)) {
      return :removed
    }
    :overrode(name, _, row, column, mark) => {
      if @has_repeated(name) { return :in_a_gap }
      placed = @placements().first_where(other => other.name == name) else return :removed
      if mark is none {
        return if @is_overridden(placed, row, column) { none } else { :no_override }
      }

      if not shown.has(placed) { return :suspended }
      grid = @expand(placed.parent, shown)
      if not is_on(grid, row, column) { return :outside }
      step = first_step(grid, row, column) else return :outside
      if not step.starts_with("{name} ") { return :covered }
    }
    :detached(name, _, copy_name, _) => {
      if @has_repeated(name) { return :which_repeat }
      placed = @placements().first_where(other => other.name == name) else return :removed
      if not shown.has(placed) { return :suspended }
      if @motifs().has(copy_name) { return :name_taken }
    }
    :recoloured(_, _, _) => {}
  }

  none
}

fn Model.is_overridden(self, placed: Placed, row: Int, column: Int) -> Bool {
  latest = @deeds.last_where(
    deed => deed is :overrode(name, showing, up, left, _)
      and (name, showing, up, left) == (placed.name, placed.motif, row, column)
  )

  latest is some(:overrode(_, _, _, _, some(_)))
}
