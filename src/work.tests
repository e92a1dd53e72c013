// How a line's work grows with what came before it. These tests count steps and not time, so they
// give the same answers on any machine.
import runtime
import ./network { Faults }
import ./playing { play, play_lines, read_lines }

fn steps_so_far() -> Int {
  runtime.read(:test_steps) else panic("tests count their steps")
}

// Returns the steps that it takes to carry out the lines, once they've been read.
fn work_after(start: Str, text: Str) -> Int {
  var group = play("devices aino eero liisa\n{start}")
  lines = read_lines(group, text)
  before = steps_so_far()
  play_lines(edit group, lines)
  steps_so_far() - before
}

type Origin = blank | written | copied | copied_twice

// Makes a square motif called body, which is placed in a sweater, and a dot.
fn design_with(origin: Origin, side: Int) -> Text {
  placed = "aino: blank first {side}x{side}\naino: place first in sweater at 1,1 as back"
  body = match origin {
    :blank => "aino: blank body {side}x{side}"
    :written => "aino: motif body{" {".".repeat(side)}".repeat(side)}"
    :copied => "{placed}\naino: detach back as body"
    :copied_twice => "{placed}\naino: detach back as second\naino: detach back as body"
  }

  """
    aino: motif dot x
    aino: blank sweater 2x2
    {body}
    aino: place body in sweater at 1,1 as front
    settle
    """
}

// Every kind of line that doesn't have to write out, copy or print the body's stitches.
table Deed      | lines: Str {
  set_elsewhere | "aino: set dot 1,1 o"
  set           | "eero: set body 1,1 o"
  recolour_all  | "aino: recolour . w"
  recolour      | "eero: recolour . w in body"
  override      | "aino: override front 1,1 v\naino: clear front 1,1"
  place         | "eero: place dot in body at 1,1 as spot\neero: remove spot"
  look          | "liisa: trace sweater 1,1\nliisa: chart sweater\nliisa: status\nliisa: log"
  restart       | "crash aino\nrestart aino"
  settle        | "settle"
}

type Deeds = List<Deed> where it.size <= 12

test "no later line does more work because a motif or a copy is large" (deeds: Deeds) {
  origin = each(Origin.all)
  lines = deeds.map(deed => "{deed.lines}\n").join("")
  small = work_after(design_with(origin, 2), lines)
  expect work_after(design_with(origin, 40), lines) <= small + small / 10
}

// Each member has set this many stitches, and every device has restarted since it got them all.
fn history_of(stitches: Int) -> Text {
  sets = "aino: set dot 1,1 a\neero: set dot 1,1 e\nliisa: set dot 1,1 l\n".repeat(stitches)
  "aino: motif dot x\nsettle\n{sets}settle\ntick 2\nrestart aino\nrestart eero\nrestart liisa"
}

test "ticks that save nothing do no more work after a long history, whatever the faults" (
  faults: Faults,
) {
  Faults { loss, repeat, delay, crash } = faults
  lines = "faults loss {loss}% repeat {repeat}% delay {delay} crash {crash}%\ntick {delay + 50}"
  short = work_after(history_of(1), lines)
  expect work_after(history_of(100), lines) <= short + short / 10
}
