// A slow model of the spec, which calls nothing of the program's. It paints whole grids where the
// program follows one stitch, and searches the edits where the program replays them. Its names are
// never shared, and its rows and columns count from 0.

// `source` is an edit's id, as the program prints it.
pub data Mark { symbol: Char, source: Text }
pub type Grid = List<List<Mark>>

pub data Placed {
  name: Text,
  motif: Text,
  parent: Text,
  row: Int,
  column: Int,
  is_mirrored: Bool,
  is_flipped: Bool,
}

pub type Deed =
  | created(name: Text, Grid)
  | set(motif: Text, row: Int, column: Int, Mark)
  | placed(Placed)
  | removed(placement: Text)
  | overrode(placement: Text, showing: Text, row: Int, column: Int, Mark?)
  | detached(placement: Text, showing: Text, name: Text, seen: Grid)

// What one device knows, in the agreed order.
pub data Model { deeds: List<Deed> }

pub fn Model.motifs(self) -> List<Text> {
  @deeds.filter_map(deed => match deed {
    :created(name, _) | :detached(_, _, name, _) => name
    else => none
  })
}

// The placements that nobody has removed, each with the motif or copy that it shows now.
pub fn Model.placements(self) -> List<Placed> {
  var placements = List<Placed>()
  for deed in @deeds {
    if deed is :placed(placed) and not @deeds.has(:removed(placed.name)) {
      // A copy holds what its maker saw, so it isn't mirrored again.
      motif = @last_copy(placed.name, placed.motif)
      detached = Placed { ..placed, motif, is_mirrored: false, is_flipped: false }
      placements.push(if motif == placed.motif { placed } else { detached })
    }
  }

  placements
}

fn Model.last_copy(self, placement: Str, motif: Str) -> Text {
  for deed in @deeds {
    if deed is :detached(target, showing, name, _) and target == placement and showing == motif {
      return @last_copy(placement, name)
    }
  }

  motif
}

pub fn is_within(inner: Str, outer: Str, shown: [Placed]) -> Bool {
  inner == outer
    or shown.any(placed => placed.parent == outer and is_within(inner, placed.motif, shown))
}

pub fn Model.shown(self) -> List<Placed> {
  var shown = List<Placed>()
  for placed in @placements() {
    if not is_within(placed.parent, placed.motif, shown) { shown.push(placed) }
  }

  shown
}

pub fn Model.expand(self, motif: Str, shown: [Placed]) -> Grid {
  var grid: Grid = []
  for deed in @deeds {
    match deed {
      :created(name, start) | :detached(_, _, name, start) if name == motif => grid = start
      :set(name, row, column, mark) if name == motif => grid[row][column] = mark
      else => {}
    }
  }

  for placed in shown.filter(placed => placed.parent == motif) {
    for up, marks in @look(placed, shown) {
      for left, mark in marks {
        (row, column) = (placed.row + up, placed.column + left)
        if 0 <= row < grid.size and 0 <= column < grid[0].size { grid[row][column] = mark }
      }
    }
  }

  grid
}

pub fn Model.look(self, placed: Placed, shown: [Placed]) -> Grid {
  var grid = @expand(placed.motif, shown)
  if placed.is_flipped { grid.reverse() }
  if placed.is_mirrored { grid = grid.map(marks => marks.reversed()) }
  linked = grid
  for deed in @deeds {
    :overrode(name, showing, row, column, mark) = deed else continue
    if name == placed.name and showing == placed.motif {
      (up, left) = (row - placed.row, column - placed.column)
      grid[up][left] = mark else linked[up][left]
    }
  }

  grid
}
