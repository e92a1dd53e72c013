// Members who act at the same time, under many different runs of faults.
import ./playing { agreed, apart, attempt, play }

const yoke: [u8] = embed "../examples/yoke.knit"

test "an edit, an override and a detach each reach the right star of the yoke" (seed: Int) {
  expect agreed(yoke.utf8_lossy(), seed, "chart yoke").lines()[3]
    == ". x x . x x . . . x . . . x x O x x . . . x . . . x x @ x x . | 4"
}

test "a copy and its original can be edited apart" (seed: Int) {
  source = "{apart}\neero: detach left as own\neero: set own 1,1 y\naino: set pair 1,2 x"
  expect agreed(source, seed, "chart cuff").starts_with("a y b x |")
}

test "a member can use a device that has just crashed by chance" (seed: Int) {
  source = "{apart}\nfaults crash 100%\ntick 1\naino: set pair 1,1 x\neero: status"
  expect agreed(source, seed, "chart cuff").starts_with("a x x a |")
}

fn after_two_ticks(lines: Str) -> Text {
  var group = play("devices aino eero\n{lines}")
  :done(transcript) = attempt(edit group, "tick 2") else panic("a tick is never refused")
  transcript.trim_end()
}

test after_two_ticks {
  ""                         => "tick 2  [tick 2, sent 4, lost 0, repeated 0, crashes 0]"
  "faults loss 100%"         => "tick 2  [tick 2, sent 4, lost 4, repeated 0, crashes 0]"
  "faults repeat 100%"       => "tick 2  [tick 2, sent 4, lost 0, repeated 4, crashes 0]"
  "faults loss 100%\nfaults" => "tick 2  [tick 2, sent 4, lost 0, repeated 0, crashes 0]"
  "split aino"               => "tick 2  [tick 2, sent 4, lost 4, repeated 0, crashes 0]"
  "split aino\nheal"         => "tick 2  [tick 2, sent 4, lost 0, repeated 0, crashes 0]"
  "crash aino"               => "tick 2  [tick 2, sent 2, lost 0, repeated 0, crashes 1]"
}
