// Draws the edits that members ask for in simulation.tests. Some conflicts are met by only one of
// its seeds, so after a change to what's drawn, or to the order, its long runs may need more seeds.
import random
import ./model { Deed, Mark, Model, Placed, Repeated }

// What a run's members spend their time on. They pick among just the oldest and the newest few
// motifs, so that they often pick the same one.
pub table Focus | oldest: Size | newest: Size | has_repeats: Bool | has_recolours: Bool {
  everything    | 3            | 1            | false             | false
  detaching     | 3            | 1            | false             | false
  repeating     | 3            | 1            | true              | false
  recolouring   | 3            | 1            | true              | true
  copies        | 0            | 3            | true              | true
}

// If a focus has recolours, they're this share of its edits.
const recolour_share = 0.25

// The other edits are drawn by these weights. Clears seldom meet a detach, unless members do little
// else once they have a placement. And they seldom change a losing copy, unless they detach often.
table Kind | usual: Size | detaching: Size | copies: Size {
  place    | 4           | 0               | 4
  set      | 3           | 0               | 3
  override | 4           | 3               | 4
  clear    | 2           | 3               | 2
  remove   | 1           | 0               | 1
  detach   | 2           | 1               | 8
}

fn draw_kind(edit rng: random.Rng, focus: Focus, known: Model) -> Kind {
  has_placement = not known.placements().is_empty()
  lots = Kind.all.flat_map(kind => {
    weight = match focus {
      :everything | :repeating | :recolouring => kind.usual
      :detaching => if has_placement { kind.detaching } else { kind.usual }
      :copies => kind.copies
    }

    List.filled(weight, kind)
  })

  lots[rng.below(lots.size)]
}

// A line of script, and what it means to the model.
pub data Wish { line: Text, deed: Deed }

// Returns none if there's nothing to make the edit on. `source` is the id that it will have.
pub fn choose(
  edit rng: random.Rng,
  focus: Focus,
  known: Model,
  fresh_name: Str,
  source: Str,
) -> Wish? {
  all = known.motifs()
  motif_name = name_among(edit rng, all, fresh_name)
  if all.size < 3 { return new_motif(edit rng, motif_name, source) }
  motifs = all.first_items(focus.oldest) + all.last_items(focus.newest)
  mark = Mark { symbol: letter(edit rng), source }
  if focus.has_recolours and rng.chance(recolour_share) {
    return new_recolour(edit rng, known, motifs, mark)
  }

  (row, column) = (position(edit rng), position(edit rng))
  match draw_kind(edit rng, focus, known) {
    :place => new_placement(edit rng, focus, known, motifs, fresh_name)
    :set => new_set(edit rng, motifs, row, column, mark)
    :override => new_override(edit rng, known, row, column, mark)
    :clear => new_override(edit rng, known, row, column, none)
    :remove => new_removal(edit rng, focus, known)
    :detach => new_detach(edit rng, focus, known, motif_name)
  }
}

fn new_motif(edit rng: random.Rng, name: Str, source: Str) -> Wish {
  (rows, columns) = (1 + rng.below(3), 1 + rng.below(4))
  grid = List.filled_by(rows, _ => List.filled_by(columns, _ => Mark {
    symbol: letter(edit rng),
    source,
  }))

  words = grid.reversed().map(marks => marks.reversed().map(mark => "{mark.symbol}").join(""))
  Wish { line: "motif {name} {words.join(" ")}", deed: :created(name, grid) }
}

// The old colour is one that the motif shows, so that there's usually something to change.
fn new_recolour(edit rng: random.Rng, known: Model, motifs: [Text], mark: Mark) -> Wish? {
  motif = try rng.choice(motifs)
  marks = known.expand(motif, known.shown()).flat_map(row => row)
  symbol = (try rng.choice(marks)).symbol
  if symbol == mark.symbol { return none }
  line = "recolour {symbol} {mark.symbol}"
  if rng.chance(0.5) { return Wish { line, deed: :recoloured(none, symbol, mark) } }
  Wish { line: "{line} in {motif}", deed: :recoloured(motif, symbol, mark) }
}

fn new_placement(
  edit rng: random.Rng,
  focus: Focus,
  known: Model,
  motifs: [Text],
  fresh_name: Str,
) -> Wish? {
  name = name_among(edit rng, known.placements().map(other => other.whole_name()), fresh_name)
  (motif, parent) = (try rng.choice(motifs), try rng.choice(motifs))
  (row, column) = (rng.below(3) - 1, rng.below(4) - 1)
  (is_mirrored, is_flipped) = (rng.chance(0.5), rng.chance(0.5))
  placed = Placed { name, motif, parent, row, column, is_mirrored, is_flipped }
  line = "place {motif} in {parent} at {row + 1},{column + 1} as {name}{placed.orientation()}"
  counts = if focus.has_repeats { (1 + rng.below(2), 1 + rng.below(3)) } else { (1, 1) }
  if counts == (1, 1) { return Wish { line, deed: :placed(placed) } }
  repeated = Repeated(placed, known.expand(motif, []), counts, (gap(edit rng), gap(edit rng)))
  Wish { line: line + repeated.words, deed: :repeated(repeated) }
}

fn new_set(edit rng: random.Rng, motifs: [Text], row: Int, column: Int, mark: Mark) -> Wish? {
  motif = try rng.choice(motifs)
  line = "set {motif} {row + 1},{column + 1} {mark.symbol}"
  Wish { line, deed: :set(motif, row, column, mark) }
}

// Without a mark, this is a clear. The line has no brackets, since the position picks the repeat.
fn new_override(edit rng: random.Rng, known: Model, row: Int, column: Int, mark: Mark?) -> Wish? {
  placed = try choose_placement(edit rng, known)
  whole = placed.whole_name()
  picked = known.repeat_at(whole, row, column)
  spot = "{whole} {row + 1},{column + 1}"
  Wish {
    line: if mark is some(given) { "override {spot} {given.symbol}" } else { "clear {spot}" },
    deed: :overrode(picked?.name else whole, picked?.motif else placed.motif, row, column, mark),
  }
}

fn new_removal(edit rng: random.Rng, focus: Focus, known: Model) -> Wish? {
  placed = try choose_placement(edit rng, known)
  target = if focus.has_repeats and rng.chance(0.3) { placed.whole_name() } else { placed.name }
  Wish { line: "remove {target}", deed: :removed(target) }
}

// Now and then it leaves out a repeat's brackets, and has to be refused.
fn new_detach(edit rng: random.Rng, focus: Focus, known: Model, name: Str) -> Wish? {
  placed = try choose_placement(edit rng, known)
  target = if focus.has_repeats and rng.chance(0.1) { placed.whole_name() } else { placed.name }
  seen = known.look(placed, known.shown())
  Wish { line: "detach {target} as {name}", deed: :detached(target, placed.motif, name, seen) }
}

// Now and then it's one that's suspended, or has been removed.
fn choose_placement(edit rng: random.Rng, known: Model) -> Placed? {
  (placements, shown) = (known.placements(), known.shown())
  suspended = placements.filter(placed => not shown.has(placed))
  if not suspended.is_empty() and rng.chance(0.2) { return rng.choice(suspended) }
  if rng.chance(0.95) { return rng.choice(placements.first_items(3)) }
  rng.choice(known.placings().filter(placed => known.is_removed(placed)))
}

fn name_among(edit rng: random.Rng, taken: [Text], fresh: Str) -> Text {
  if rng.chance(0.05) and rng.choice(taken) is some(name) { name } else { fresh }
}

// Half are an a, so that different edits often put the same symbol in one place.
fn letter(edit rng: random.Rng) -> Char {
  if rng.chance(0.5) { 'a' } else { Char(u8(97 + rng.below(26))) }
}

// Most are near the corner, where edits meet. The rest reach past every edge.
fn position(edit rng: random.Rng) -> Int {
  if rng.chance(0.8) { rng.below(2) } else { rng.below(6) - 1 }
}

// A third of the gaps are 1, and the rest are 0.
fn gap(edit rng: random.Rng) -> Int { rng.below(3) / 2 }
