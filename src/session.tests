// Members who act at the same time, under many different runs of faults.
import server/scenarios { CommandResult }
import ./playing { agreed, apart, attempt, check, play }

const cuff: [u8] = embed "../examples/cuff.knit"
const yoke: [u8] = embed "../examples/yoke.knit"

test "the README's first example ends with the chart that it shows" {
  expect agreed(cuff.utf8_lossy(), 1, "chart cuff").starts_with("""
    . x . . . x . . . x . | 3
    x x x . x v x . x o x | 2
    . x . . . x . . . x . | 1
    """)
}

test "an edit, an override and a detach each reach the right star of the yoke" (seed: Int) {
  expect agreed(yoke.utf8_lossy(), seed, "chart yoke").lines()[3]
    == ". x x . x x . . . x . . . x x O x x . . . x . . . x x @ x x . | 4"
}

test "a copy and its original can be edited apart" (seed: Int) {
  source = "{apart}\neero: detach left as own\neero: set own 1,1 y\naino: set pair 1,2 x"
  expect agreed(source, seed, "chart cuff").starts_with("a y b x |")
}

test "a copy has the stitches that were covered or over the edge" with scenarios {
  input = """
    devices aino
    aino: motif vine abcd
    aino: motif dot o
    aino: blank cuff 1x3
    aino: place vine in cuff at 1,1 as edge mirrored
    aino: override edge 1,1 v
    aino: place dot in cuff at 1,2 as spot
    aino: detach edge as mine
    aino: set vine 1,1 z
    """
  stdout = """
    aino: chart cuff
        c o v | 1
        ------+
        3 2 1
    aino: chart mine
        d c b v | 1
        --------+
        4 3 2 1
    aino: trace mine 1,4
        mine 1,4 is d
          copied by aino.7: detach edge as mine
          supplied by aino.1: motif vine 1x4

    """
  stderr = """
    motifs: extra line 1: aino: override edge 1,2 x: 1,2 is covered by spot, so override it there

    """
  check(
    input,
    ["aino: override edge 1,2 x", "aino: chart cuff", "aino: chart mine", "aino: trace mine 1,4"],
    CommandResult { exit_code: 1, stdout, stderr },
  )
}

test "a member can use a device that has just crashed by chance" (seed: Int) {
  source = "{apart}\nfaults crash 100%\ntick 1\naino: set pair 1,1 x\neero: status"
  expect agreed(source, seed, "chart cuff").starts_with("a x x a |")
}

test "a device's edits outlast its crashes, and each split replaces the last" with scenarios {
  input = """
    devices aino eero liisa
    faults loss 30% repeat 10% delay 3 crash 20%
    aino: motif dot x
    settle
    split aino
    aino: set dot 1,1 a
    crash aino
    restart aino
    aino: set dot 1,1 b
    crash aino
    split eero
    eero: set dot 1,1 e
    restart aino
    settle
    crash eero
    """
  stdout = """
    liisa: log
        aino.1: motif dot 1x1
        aino.2: set dot 1,1 a
        aino.3: set dot 1,1 b
    restart eero
    eero: log
        aino.1: motif dot 1x1
        eero.2: set dot 1,1 e

    """
  stderr = """
    motifs: extra line 2: eero: log: that device is down

    """
  check(input, ["liisa: log", "eero: log", "restart eero", "eero: log"], CommandResult {
    exit_code: 1,
    stdout,
    stderr,
  })
}

test "settle is refused while every message is lost, and members go on working" with scenarios {
  input = """
    devices aino eero
    # Nothing gets through.
    faults loss 100%
    aino: blank dot 1x1
    tick 2
    settle
    eero: motif dot .
    aino: log
    eero: log
    """
  stdout = """
    faults loss 100%
    aino: blank dot 1x1  [aino.1]
    tick 2  [tick 2, sent 4, lost 4, repeated 0, crashes 0]
    eero: motif dot .  [eero.1]
    aino: log
        aino.1: blank dot 1x1
    eero: log
        eero.1: motif dot 1x1

    """
  stderr = """
    motifs: line 6: settle: the devices can't settle while every message is lost

    """
  check(input, [], CommandResult { exit_code: 1, stdout, stderr })
}

fn after_two_ticks(lines: Str) -> Text {
  var group = play("devices aino eero\n{lines}")
  :done(transcript) = attempt(edit group, "tick 2") else panic("a tick is never refused")
  transcript.trim_end()
}

test after_two_ticks {
  ""                         => "tick 2  [tick 2, sent 4, lost 0, repeated 0, crashes 0]"
  "faults loss 100%"         => "tick 2  [tick 2, sent 4, lost 4, repeated 0, crashes 0]"
  "faults repeat 100%"       => "tick 2  [tick 2, sent 4, lost 0, repeated 4, crashes 0]"
  "faults loss 100%\nfaults" => "tick 2  [tick 2, sent 4, lost 0, repeated 0, crashes 0]"
  "split aino"               => "tick 2  [tick 2, sent 4, lost 4, repeated 0, crashes 0]"
  "split aino\nheal"         => "tick 2  [tick 2, sent 4, lost 0, repeated 0, crashes 0]"
  "crash aino"               => "tick 2  [tick 2, sent 2, lost 0, repeated 0, crashes 1]"
}
