import ./tiling { Series }

fn command(line: Str) -> Command { parse("devices aino eero liisa\n{line}").lines[0].command }

fn mistake(line: Str) -> Text {
  _ = command(line) catch e { return e.message }
  "accepted"
}

test "a motif is read from its bottom right corner" {
  :request("aino", :create("tähti", extent, symbols)) =
    command("aino: motif ta\u{308}hti ab• de#") else panic("expected a motif")
  expect "{extent}" == "2x3"
  expect symbols[Cell { row: 1, column: 1 }] == '#'
  expect symbols[Cell { row: 2, column: 3 }] == 'a'
}

test "placements, faults and splits are read with all their parts" {
  placing = Placing {
    name: "left",
    motif: "star",
    parent: "yoke",
    row: 2,
    column: -1,
    is_flipped: true,
  }

  expect command("eero: place star in yoke at 2,-1 as left flipped")
    == :request("eero", :place(placing))
  expect command("faults delay 4 loss 1% crash 3% repeat 2%")
    == :faults(Faults { loss: 1, repeat: 2, crash: 3, delay: 4 })
  expect command("faults") == :faults(Faults {})
  expect command("split aino liisa | eero") == :split([["aino", "liisa"], ["eero"]])
}

test "a script begins with its devices, and comments count as lines" {
  expect parse("# Nothing yet\n") fails ScriptError { line_number: 1, .. }
  expect parse("# A sock\n\nsettle") fails ScriptError { line_number: 3, .. }
  expect parse("devices aino aino") fails ScriptError { line_number: 1, .. }
  expect parse("devices aino\r\n  # Wait\r\nsettle\r\n").lines[0].number == 3
}

test mistake {
  "matti: log"                            => "expected one of the devices, not 'matti'"
  "aino: detach left"                     => "expected 'detach PLACEMENT as NAME', not 'detach left'"
  "aino: motif star xx x"                 => "the rows differ in length"
  "aino: motif a@b x"                     => "expected a name made of letters, digits, - and _, not 'a@b'"
  "aino: blank yoke 0x5"                  => "expected a size such as 9x24, not '0x5'"
  "aino: blank yoke -2000x-2000"          => "expected a size such as 9x24, not '-2000x-2000'"
  "aino: set star 1,1 xx"                 => "expected one stitch, not 'xx'"
  "aino: set star 1,1 編"                 => "expected stitches that are each one column wide, not '編'"
  "aino: clear left 1,2147483648"         => "expected a row and a column such as 2,5, not '1,2147483648'"
  "aino: place a in b at 1,1 as c turned" => "expected repeat, gap, mirrored or flipped, not 'turned'"
  "faults loss 101%"                      => "expected a chance from 0% to 100%, not '101%'"
  "faults delay -1"                       => "expected a number of ticks, not '-1'"
  "faults loss"                           => "expected loss N%, repeat N%, crash N% or delay TICKS, not 'loss'"
  "split aino | aino"                     => "a device is named twice"
  "tick -1"                               => "expected a number of ticks, not '-1'"
}

type Side = Int where 1 <= it <= 1_000_000

const too_large = "a motif can have at most 1000000 stitches"

test "a blank of any shape is accepted up to the limit, and no further" (rows: Side) {
  columns = 1_000_000 / rows
  expect mistake("aino: blank body {rows}x{columns}") == "accepted"
  expect mistake("aino: blank body {columns}x{rows}") == "accepted"
  expect mistake("aino: blank body {rows}x{columns + 1}") == too_large
  expect mistake("aino: blank body {columns + 1}x{rows}") == too_large
}

test "a motif that's written out has the same limit, which counts stitches and not bytes" {
  expect mistake("aino: motif body{" {"ä".repeat(1000)}".repeat(1000)}") == "accepted"
  expect mistake("aino: motif body{" {"x".repeat(9901)}".repeat(101)}") == too_large
}

test "the limit is given however far a number is over it" {
  huge =
    each("2147483648", "4294967296", "9223372036854775807", "+{"9".repeat(30)}", "9".repeat(30))
  for size in ["{huge}x1", "1x{huge}", "{huge}x{huge}"] {
    expect mistake("aino: blank body {size}") == too_large
  }

  expect mistake("faults delay {huge}") == "a delay can be at most 1000 ticks"
}

test "positions and ticks aren't held to those limits" {
  expect mistake("aino: place a in b at 2147483647,-2147483647 as c") == "accepted"
  expect command("tick 4294967295") == :tick(4294967295)
}

const place = "aino: place a in b at 1,1 as c"

test "repeat and gap go in any order with mirrored and flipped" {
  options = each(
    "repeat 1000000x3 gap 0x1000000 mirrored flipped",
    "flipped gap 0x1000000 mirrored repeat 1000000x3 flipped",
  )
  :request(_, :place(placing)) = command("{place} {options}") else panic("expected a placing")
  expect placing.up == Series { count: 1_000_000, gap: 0 }
  expect placing.across == Series { count: 3, gap: 1_000_000 }
  expect placing.is_mirrored and placing.is_flipped
}

test "a repeat or a gap needs two numbers that are in range" {
  word = each("", "3", "2x", "2x2x2", "-1x2", "2x1000001", "{"9".repeat(30)}x1", "mirrored")
  expect mistake("{place} repeat {word}")
    == "expected repeats such as 15x30, each from 1 to 1000000, not '{word}'"
  expect mistake("{place} repeat 2x2 gap {word}")
    == "expected gaps such as 0x1, each from 0 to 1000000, not '{word}'"
}

test "neither repeat nor gap is given twice, and a gap needs a repeat" {
  expect mistake("{place} repeat 1x1 flipped repeat 1x1") == "repeat is given twice"
  expect mistake("{place} gap 0x0 repeat 2x2 gap 0x0") == "gap is given twice"
  expect mistake("{place} gap 0x0") == "gap needs a repeat"
}

test "of several mistakes, a bad word is reported first, and then a second repeat" {
  twice = "{place} gap 0x0 gap 0x0 repeat 2x2 repeat 2x2"
  expect mistake("{twice} turned") == "expected repeat, gap, mirrored or flipped, not 'turned'"
  expect mistake(twice) == "repeat is given twice"
  expect mistake("{place} gap 0x0 gap 0x0") == "gap is given twice"
}

test "a recolour takes any two different stitches, and perhaps a motif" {
  expect command("aino: recolour . #") == :request("aino", :recolour('.', '#', none))
  expect command("aino: recolour ä Ä in in") == :request("aino", :recolour('ä', 'Ä', "in"))
  expect mistake("aino: recolour ä a\u{308} in star")
    == "expected two different stitches, not 'ä ä'"
  expect mistake("aino: recolour {each("xx o", "o xx")}") == "expected one stitch, not 'xx'"
}

test "a recolour has no other form" {
  line = "recolour{each("", " x", " x o star", " x o in", " x o on star", " x o in star dot")}"
  expect mistake("aino: {line}") == "expected 'recolour STITCH STITCH [in MOTIF]', not '{line}'"
}
