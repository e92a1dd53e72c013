// Reads a script, which says what the members do and what happens to their network.
import unicode
import ./grid { Cell, Coordinate, Extent, max_stitches }
import ./network { Delay, Faults, Percent, max_delay }
import ./requests { Placing, Request, Target }
import ./tiling { Count, Repeat, max_gap, max_repeats }

pub type Query = chart(motif: Text) | trace(motif: Text, cell: Cell) | status | log

pub type Command =
  | request(device: Text, Request)
  | query(device: Text, Query)
  | faults(Faults)
  | split(islands: List<List<Text>>)
  | crash(device: Text)
  | restart(device: Text)
  | tick(count: u32)
  | settle

pub data Line { number: Int, text: Text, command: Command }
pub data Script { devices: List<Text>, lines: List<Line> }
pub data ScriptError { line_number: Int, message: Text }

data Mistake { message: Text }

fn expected(what: Str, found: Str) -> Mistake {
  Mistake { message: "expected {what}, not '{found}'" }
}

pub fn parse(source: Str) -> Script {
  var devices = List<Text>(), lines = List<Line>()

  // Keyboards differ in whether ä is one character or two.
  normalized = unicode.nfc(source)
  for index, line in normalized.lines() {
    words = line.words().list()
    if words.is_empty() or words[0].starts_with("#") { continue }
    number = index + 1
    {
      if devices.is_empty() {
        devices = parse_devices(words)
      } else {
        lines.push(Line { number, text: words.join(" "), command: parse_command(words, devices) })
      }
    } catch mistake {
      fail ScriptError { line_number: number, message: mistake.message }
    }
  }

  if devices.is_empty() {
    fail ScriptError { line_number: 1, message: "the script is empty" }
  }

  Script { devices, lines }
}

fn parse_devices(words: [Str]) -> List<Text> {
  ["devices", _, ..] = words else fail expected("'devices NAME...' first", words.join(" "))
  names = words[1..].map(word => parse_name(word))
  check_distinct(names)
  names
}

fn check_distinct(names: [Text]) {
  if Set.of(names).size < names.size { fail Mistake { message: "a device is named twice" } }
}

fn parse_command(words: [Str], devices: [Text]) -> Command {
  if words[0].strip_suffix(":") is some(name) {
    return parse_member_command(parse_device(name, devices), words[1..])
  }

  match words {
    ["faults", ..] => :faults(parse_faults(words[1..]))
    ["split", _, ..] => :split(parse_islands(words[1..], devices))
    ["heal"] => :split([])
    ["crash", name] => :crash(parse_device(name, devices))
    ["restart", name] => :restart(parse_device(name, devices))
    ["tick", count] => :tick(parse_ticks(count))
    ["settle"] => :settle
    else => fail expected(
      "'DEVICE: ...', faults, split DEVICE..., heal, crash DEVICE, restart DEVICE, tick COUNT or settle",
      words.join(" "),
    )
  }
}

const member_usages: List<Text> = [
  "motif NAME ROW...",
  "blank NAME ROWSxCOLUMNS",
  "set MOTIF ROW,COLUMN STITCH",
  "place MOTIF in MOTIF at ROW,COLUMN as NAME [mirrored] [flipped] [repeat UPxACROSS [gap ROWSxCOLUMNS]]",
  "remove PLACEMENT",
  "override PLACEMENT ROW,COLUMN STITCH",
  "clear PLACEMENT ROW,COLUMN",
  "detach PLACEMENT as NAME",
  "recolour STITCH STITCH [in MOTIF]",
  "chart MOTIF",
  "trace MOTIF ROW,COLUMN",
  "status",
  "log",
]

fn parse_member_command(device: Str, words: [Str]) -> Command {
  request: Request = match words {
    ["chart", motif] => return :query(device, :chart(motif))
    ["trace", motif, cell] => return :query(device, :trace(motif, parse_cell(cell)))
    ["status"] => return :query(device, :status)
    ["log"] => return :query(device, :log)
    ["motif", name, _, ..] => parse_motif(parse_name(name), words[2..])
    ["blank", name, extent] => :create(parse_name(name), parse_extent(extent), Map())
    ["set", motif, cell, symbol] => :set(motif, parse_cell(cell), parse_symbol(symbol))
    ["place", motif, "in", parent, "at", corner, "as", name, ..] => {
      (row, column) = parse_position(corner)
      :place(
        with_options(Placing { name: parse_name(name), motif, parent, row, column }, words[8..])
      )
    }
    ["remove", placement] => :remove(parse_target(placement))
    ["override", placement, cell, symbol] =>
      :override(placement, parse_cell(cell), parse_symbol(symbol))
    ["clear", placement, cell] => :clear(placement, parse_cell(cell))
    ["detach", placement, "as", name] => :detach(parse_target(placement), parse_name(name))
    ["recolour", before, after] => parse_recolour(before, after, none)
    ["recolour", before, after, "in", motif] => parse_recolour(before, after, motif)
    else => fail misuse(words)
  }

  :request(device, request)
}

fn misuse(words: [Str]) -> Mistake {
  verbs = member_usages.map(usage => usage.cut(' ').0)
  wanted = match verbs.find_where(verb => verb == words.first()) {
    some(at) => "'{member_usages[at]}'"
    none => "one of {verbs.join(", ")}"
  }

  expected(wanted, words.join(" "))
}

// A word that can't be read is reported ahead of an option that's given twice or is missing.
fn with_options(take placing: Placing, words: [Str]) -> Placing {
  var rest = words, repeats_given = 0, gaps_given = 0
  while rest is [option, ..] {
    value = rest.get(1) else ""
    match option {
      "mirrored" => placing.is_mirrored = true
      "flipped" => placing.is_flipped = true
      "repeat" => {
        (placing.up.count, placing.across.count) =
          parse_pair(value, 1, max_repeats, "repeats such as 15x30")
        repeats_given += 1
      }
      "gap" => {
        (placing.up.gap, placing.across.gap) = parse_pair(value, 0, max_gap, "gaps such as 0x1")
        gaps_given += 1
      }
      else => fail expected("repeat, gap, mirrored or flipped", option)
    }

    rest = rest[if option is "repeat" | "gap" { 2 } else { 1 }..]
  }

  if repeats_given > 1 { fail Mistake { message: "repeat is given twice" } }
  if gaps_given > 1 { fail Mistake { message: "gap is given twice" } }
  if gaps_given > repeats_given { fail Mistake { message: "gap needs a repeat" } }
  placing
}

// Reads two numbers such as 15x30, for upward and then across.
fn parse_pair(word: Str, low: Int, high: Int, wanted: Str) -> (Int, Int) {
  claim if succeeds { low <= result.0 <= high and low <= result.1 <= high }

  if number_pair(word, "x") is some((up, across)) and low <= up <= high and low <= across <= high {
    return (up, across)
  }

  fail expected("{wanted}, each from {low} to {high}", word)
}

// A word that doesn't end in a repeat's number is all name, so it's the device that refuses it.
fn parse_target(word: Str) -> Target {
  if word.cut('[') is (placement, some(rest)) and repeat_of(rest) is some(repeat) {
    return Target { word, placement, repeat }
  }

  Target { word, placement: word }
}

fn repeat_of(after_bracket: Str) -> Repeat? {
  (up, across) = try number_pair(try after_bracket.strip_suffix("]"), ",")
  Repeat { up: try Count.of(up), across: try Count.of(across) }
}

// Rows are written as they look, so the last stitch of the last one is at 1,1.
fn parse_motif(name: Str, words: [Str]) -> Request {
  rows = words.reversed().map(word => parse_symbols(word).reversed())
  if rows.any(row => row.size != rows[0].size) {
    fail Mistake { message: "the rows differ in length" }
  }

  extent = allowed_extent(rows.size, rows[0].size)
  var symbols = Map<Cell, Char>()
  for up, row in rows {
    for left, symbol in row { symbols[Cell { row: up + 1, column: left + 1 }] = symbol }
  }

  :create(name, extent, symbols)
}

fn parse_recolour(before: Str, after: Str, within: Str?) -> Request {
  (old_symbol, new_symbol) = (parse_symbol(before), parse_symbol(after))
  if old_symbol == new_symbol { fail expected("two different stitches", "{before} {after}") }
  :recolour(old_symbol, new_symbol, within)
}

fn parse_symbols(word: Str) -> List<Char> {
  symbols = word.char_list()
  if not symbols.all(symbol => unicode.is_printable(symbol) and unicode.char_width(symbol) == 1) {
    fail expected("stitches that are each one column wide", word)
  }

  symbols
}

fn parse_symbol(word: Str) -> Char {
  [symbol] = parse_symbols(word) else fail expected("one stitch", word)
  symbol
}

fn parse_name(word: Str) -> Text {
  if not word.char_list().all(c => unicode.is_letter(c) or c is '0'..='9' | '-' | '_') {
    fail expected("a name made of letters, digits, - and _", word)
  }

  word
}

fn parse_device(word: Str, devices: [Text]) -> Text {
  if not devices.has(word) { fail expected("one of the devices", word) }
  word
}

// A number that's too large for an Int is read as one that's over every limit, and not as a typo.
fn number_of(word: Str) -> Int? {
  word.to_int() else word.trim_prefix("+").bytes.parse_size_clamped()
}

fn number_pair(word: Str, separator: Str) -> (Int, Int)? {
  (first, second) = word.cut_text(separator)
  (try number_of(first), try number_of(try second))
}

fn allowed_extent(rows: Int, columns: Int) -> Extent {
  require rows > 0, columns > 0

  if rows > max_stitches / columns {
    fail Mistake { message: "a motif can have at most {max_stitches} stitches" }
  }

  Extent { rows, columns }
}

fn parse_extent(word: Str) -> Extent {
  if number_pair(word, "x") is some((rows, columns)) and rows > 0 and columns > 0 {
    return allowed_extent(rows, columns)
  }

  fail expected("a size such as 9x24", word)
}

fn position_of(word: Str) -> (Coordinate, Coordinate)? {
  (row, column) = try number_pair(word, ",")
  (try Coordinate.of(row), try Coordinate.of(column))
}

fn parse_position(word: Str) -> (Coordinate, Coordinate) {
  position_of(word) else fail expected("a row and a column such as 2,5", word)
}

fn parse_cell(word: Str) -> Cell {
  (row, column) = parse_position(word)
  Cell { row, column }
}

fn parse_islands(words: [Str], devices: [Text]) -> List<List<Text>> {
  var islands = List<List<Text>>()
  for island in words.split_where(word => word == "|") {
    islands.push(island.map(word => parse_device(word, devices)))
  }

  check_distinct(islands.flat_map(island => island))
  islands
}

fn parse_faults(words: [Str]) -> Faults {
  var faults = Faults {}
  for setting in words.chunks(2) {
    match setting {
      ["loss", chance] => faults.loss = parse_percent(chance)
      ["repeat", chance] => faults.repeat = parse_percent(chance)
      ["crash", chance] => faults.crash = parse_percent(chance)
      ["delay", ticks] => faults.delay = parse_delay(ticks)
      else => fail expected("loss N%, repeat N%, crash N% or delay TICKS", setting.join(" "))
    }
  }

  faults
}

fn parse_percent(word: Str) -> Percent {
  if word.strip_suffix("%")?.to_int() is some(number) and 0 <= number <= 100 { return number }
  fail expected("a chance from 0% to 100%", word)
}

fn parse_delay(word: Str) -> Delay {
  if number_of(word) is some(ticks) and ticks >= 0 {
    return Delay.of(ticks) else fail Mistake { message: "a delay can be at most {max_delay} ticks" }
  }

  fail expected("a number of ticks", word)
}

fn parse_ticks(word: Str) -> u32 {
  if word.to_int() is some(number) and u32.of(number) is some(ticks) { return ticks }
  fail expected("a number of ticks", word)
}
