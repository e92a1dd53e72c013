// Helpers for tests that play scripts, on a simulated group or through the whole command.
import server/scenarios { CommandResult, run_command }
import ./group { Group }
import ./main as command
import ./reports
import ./script { Line }
import ./session { Outcome, run_line }

pub const members: List<Text> = ["aino", "eero", "liisa"]

// A start for scripts in which members act at once: all have one cuff, and are then cut off.
pub const apart = """
  devices aino eero liisa
  faults loss 40% repeat 20% delay 4 crash 10%
  aino: motif pair ab
  aino: blank cuff 1x4
  aino: place pair in cuff at 1,3 as left
  aino: place pair in cuff at 1,1 as right mirrored
  settle
  split aino | eero | liisa
  """

// Reads lines that go on from a group's script, and so don't begin with `devices`.
pub fn read_lines(group: Group, text: Str) -> List<Line> {
  script.parse("devices {group.names.join(" ")}\n{text}").lines
}

// Every line has to be accepted.
pub fn play_lines(edit group: Group, lines: [Line]) {
  for line in lines { expect run_line(edit group, line) is :done(_) }
}

// Plays a whole script, and returns the group as it leaves it.
pub fn play(source: Str, seed: Int = 1) -> Group {
  parsed = script.parse(source)
  var group = Group(parsed.devices, seed)
  play_lines(edit group, parsed.lines)
  group
}

// Plays one more line, which may be refused.
pub fn attempt(edit group: Group, line: Str) -> Outcome {
  run_line(edit group, read_lines(group, line)[0])
}

// Returns the answer to a query, such as "chart yoke", which has to be the same on every device.
pub fn ask(group: Group, query: Str) -> Text {
  :query(_, asked) =
    read_lines(group, "{group.names[0]}: {query}")[0].command else panic("expected a query")
  answers = group.names.map(name => reports.answer(group.device(name), asked))
  for answer in answers { expect answer == answers[0] }
  answers[0].trim_end()
}

// Asks a query once all of a script's edits have reached every device.
pub fn agreed(source: Str, seed: Int, query: Str) -> Text {
  ask(play("{source}\nheal\nsettle", seed), query)
}

// Gives the real main a script and some extra lines. The test has to say `with scenarios`.
pub fn check(input: Str, more: [Str], expected: CommandResult) {
  arguments = more.map(line => " '{line}'").join("")
  scenarios.run(command.main, autostart: false, () => {
    expect run_command("-{arguments}", input: input) == expected
  })
}
