// A slow model of the spec, which calls nothing of the program's. It paints whole grids where the
// program follows one stitch, and searches the edits where the program replays them. Its names are
// never shared, and its rows and columns count from 0.

// `source` is an edit's id, as the program prints it. `route` is how the stitch got to its grid, as
// the lines of a trace.
pub data Mark { symbol: Char, source: Text, route: List<Text> = [] }
pub type Grid = List<List<Mark>>

pub data Placed {
  name: Text,
  motif: Text,
  parent: Text,
  row: Int,
  column: Int,
  is_mirrored: Bool,
  is_flipped: Bool,
}

pub type Deed =
  | created(name: Text, Grid)
  | set(motif: Text, row: Int, column: Int, Mark)
  | placed(Placed)
  | removed(placement: Text)
  | overrode(placement: Text, showing: Text, row: Int, column: Int, Mark?)
  | detached(placement: Text, showing: Text, name: Text, seen: Grid)

// `words` is the edit as a log has it, and `depends_on` is all that its maker held.
pub data Made { id: Text, order: (Int, Text), words: Text, deed: Deed, depends_on: Set<Text> }

// What one device knows, in the agreed order.
pub data Model { made: List<Made>, deeds: List<Deed> }

pub fn Model.new(made: [Made]) -> Model { Model { made, deeds: made.map(one => one.deed) } }

fn Made.logged(self) -> Text { "{@id}: {@words}" }

pub fn Model.motifs(self) -> List<Text> {
  @deeds.filter_map(deed => match deed {
    :created(name, _) | :detached(_, _, name, _) => name
    else => none
  })
}

// The placements that nobody has removed, each with the motif or copy that it shows now.
pub fn Model.placements(self) -> List<Placed> {
  var placements = List<Placed>()
  for deed in @deeds {
    if deed is :placed(placed) and not @deeds.has(:removed(placed.name)) {
      // A copy holds what its maker saw, so it isn't mirrored again.
      motif = @last_copy(placed.name, placed.motif)
      detached = Placed { ..placed, motif, is_mirrored: false, is_flipped: false }
      placements.push(if motif == placed.motif { placed } else { detached })
    }
  }

  placements
}

fn Model.last_copy(self, placement: Str, motif: Str) -> Text {
  for deed in @deeds {
    if deed is :detached(target, showing, name, _) and target == placement and showing == motif {
      return @last_copy(placement, name)
    }
  }

  motif
}

pub fn is_within(inner: Str, outer: Str, shown: [Placed]) -> Bool {
  inner == outer
    or shown.any(placed => placed.parent == outer and is_within(inner, placed.motif, shown))
}

pub fn Model.shown(self) -> List<Placed> {
  var shown = List<Placed>()
  for placed in @placements() {
    if not is_within(placed.parent, placed.motif, shown) { shown.push(placed) }
  }

  shown
}

pub fn Model.expand(self, motif: Str, shown: [Placed]) -> Grid {
  var grid: Grid = []
  for made in @made {
    match made.deed {
      :created(name, start) if name == motif => grid = start
      :detached(_, _, name, seen) if name == motif => {
        route: List<Text> = ["copied by {made.logged()}"]
        grid = seen.map(marks => marks.map(mark => Mark { ..mark, route }))
      }
      :set(name, row, column, mark) if name == motif => grid[row][column] = mark
      else => {}
    }
  }

  for placed in shown.filter(placed => placed.parent == motif) {
    for up, marks in @look(placed, shown) {
      for left, mark in marks {
        (row, column) = (placed.row + up, placed.column + left)
        if 0 <= row < grid.size and 0 <= column < grid[0].size { grid[row][column] = mark }
      }
    }
  }

  grid
}

pub fn Model.look(self, placed: Placed, shown: [Placed]) -> Grid {
  var grid = @expand(placed.motif, shown)
  for row in 0..grid.size {
    for column in 0..grid[row].size {
      step = "{placed.name} shows {placed.motif} {row + 1},{column + 1}"
      grid[row][column].route.insert(0, step)
    }
  }

  if placed.is_flipped { grid.reverse() }
  if placed.is_mirrored { grid = grid.map(marks => marks.reversed()) }
  linked = grid
  for deed in @deeds {
    :overrode(name, showing, row, column, mark) = deed else continue
    if name == placed.name and showing == placed.motif {
      (up, left) = (row - placed.row, column - placed.column)
      overridden = mark.map(stitch => Mark { ..stitch, route: ["{name} overrides it"] })
      grid[up][left] = overridden else linked[up][left]
    }
  }

  grid
}

// Returns what a trace prints after its first line.
pub fn Model.account_of(self, mark: Mark) -> Text {
  supplier = @made.first_where(made => made.id == mark.source) else panic("nobody supplied it")
  (mark.route + ["supplied by {supplier.logged()}"]).map(line => "  {line}\n").join("")
}
