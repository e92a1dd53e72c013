// Members who act at the same time, under many different runs of faults.
import ./playing { agreed, apart, attempt, play }

const yoke: [u8] = embed "../examples/yoke.knit"
const looped: [u8] = embed "../examples/loop.knit"

test "an edit, an override and a detach each reach the right star of the yoke" (seed: Int) {
  expect agreed(yoke.utf8_lossy(), seed, "chart yoke").lines()[3]
    == ". x x . x x . . . x . . . x x O x x . . . x . . . x x @ x x . | 4"
}

test "a suspended placement is shown once its loop is broken" (seed: Int) {
  expect agreed(looped.utf8_lossy(), seed, "chart marja").starts_with("o ~ ~ o | 2\n~ ~ ~ o | 1")
}

test "three members close a loop between them, and all suspend the same placement" (seed: Int) {
  source = """
    {apart}
    aino: motif dot o
    heal
    settle
    liisa: place cuff in dot at 1,1 as by-liisa
    eero: place dot in pair at 1,1 as by-eero
    aino: place pair in cuff at 1,2 as by-aino
    """
  suspended = agreed(source, seed, "status").lines().filter(line => line.starts_with("suspended"))
  expect suspended == ["suspended  by-liisa  cuff in dot at 1,1"]
}

test "a copy and its original can be edited apart" (seed: Int) {
  source = "{apart}\neero: detach left as own\neero: set own 1,1 y\naino: set pair 1,2 x"
  expect agreed(source, seed, "chart cuff").starts_with("a y b x |")
}

test "two placements that were given one name are both kept" (seed: Int) {
  source = """
    {apart}
    aino: place pair in cuff at 1,0 as edge
    eero: place pair in cuff at 1,4 as edge
    heal
    settle
    liisa: override edge@aino.5 1,1 o
    """
  expect agreed(source, seed, "chart cuff").starts_with("b b b o |")
  expect agreed(source, seed, "trace cuff 1,4").contains("edge@eero.5 shows pair 1,1")
}

const namesakes = """
  devices aino eero
  faults loss 40% repeat 20% delay 4 crash 10%
  aino: motif dot ab
  aino: blank cuff 1x2
  aino: place dot in cuff at 1,1 as spot
  eero: motif dot cd
  eero: blank cuff 1x2
  eero: place dot in cuff at 1,1 as spot
  settle
  aino: set dot@eero.1 1,1 x
  aino: override spot@eero.3 1,2 o
  """

test "a trace and a status give the full name of whatever shares one" (seed: Int) {
  expect agreed(namesakes, seed, "trace cuff@eero.2 1,1") == """
    cuff@eero.2 1,1 is x
      spot@eero.3 shows dot@eero.1 1,1
      supplied by aino.4: set dot@eero.1 1,1 x
    """
  expect agreed(namesakes, seed, "trace cuff@eero.2 1,2") == """
    cuff@eero.2 1,2 is o
      spot@eero.3 overrides it
      supplied by aino.5: override spot@eero.3 1,2 o
    """
  expect agreed(namesakes, seed, "status") == """
    motif   dot@aino.1   1x2
    motif   dot@eero.1   1x2
    motif   cuff@aino.2  1x2
    motif   cuff@eero.2  1x2
    linked  spot@aino.3  dot@aino.1 in cuff@aino.2 at 1,1
    linked  spot@eero.3  dot@eero.1 in cuff@eero.2 at 1,1
    """
}

test "the log tells a removed placement from the one that has its name now" (seed: Int) {
  source = """
    {namesakes}
    aino: clear spot@eero.3 1,2
    aino: detach spot@eero.3 as mine
    aino: remove spot@eero.3
    """
  expect agreed(source, seed, "log").ends_with("""
    aino.3: place dot@aino.1 in cuff@aino.2 at 1,1 as spot
    eero.3: place dot@eero.1 in cuff@eero.2 at 1,1 as spot
    aino.4: set dot@eero.1 1,1 x
    aino.5: override spot@eero.3 1,2 o
    aino.6: clear spot@eero.3 1,2
    aino.7: detach spot@eero.3 as mine
    aino.8: remove spot@eero.3
    """)
}

test "a trace tells two removed placements of one name apart" (seed: Int) {
  source = """
    {namesakes}
    aino: detach spot@eero.3 as mine
    aino: remove spot@eero.3
    aino: remove spot
    """
  expect agreed(source, seed, "trace mine 1,2") == """
    mine 1,2 is o
      copied by aino.6: detach spot@eero.3 as mine
      supplied by aino.5: override spot@eero.3 1,2 o
    """
}

test "a member can use a device that has just crashed by chance" (seed: Int) {
  source = "{apart}\nfaults crash 100%\ntick 1\naino: set pair 1,1 x\neero: status"
  expect agreed(source, seed, "chart cuff").starts_with("a x x a |")
}

fn after_two_ticks(lines: Str) -> Text {
  var group = play("devices aino eero\n{lines}")
  :done(transcript) = attempt(edit group, "tick 2") else panic("a tick is never refused")
  transcript.trim_end()
}

test after_two_ticks {
  ""                         => "tick 2  [tick 2, sent 4, lost 0, repeated 0, crashes 0]"
  "faults loss 100%"         => "tick 2  [tick 2, sent 4, lost 4, repeated 0, crashes 0]"
  "faults repeat 100%"       => "tick 2  [tick 2, sent 4, lost 0, repeated 4, crashes 0]"
  "faults loss 100%\nfaults" => "tick 2  [tick 2, sent 4, lost 0, repeated 0, crashes 0]"
  "split aino"               => "tick 2  [tick 2, sent 4, lost 4, repeated 0, crashes 0]"
  "split aino\nheal"         => "tick 2  [tick 2, sent 4, lost 0, repeated 0, crashes 0]"
  "crash aino"               => "tick 2  [tick 2, sent 2, lost 0, repeated 0, crashes 1]"
}
