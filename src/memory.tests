// A slow network has many messages on their way at once, and most of them say the same thing.
import tasks
import ./group { Group }
import ./script
import ./session

// Plays a script, all of which has to be accepted, in a heap of 4 MB.
fn play_in_little_memory(source: Str) {
  tasks.isolated(limits: tasks.Limits { memory: 4 << 20 }, () => {
    parsed = script.parse(source)
    var group = Group(parsed.devices, 1)
    for line in parsed.lines { expect session.run_line(edit group, line) is :done(_) }
  })
}

test "a large copy reaches eight devices over a slow network, in little memory" {
  play_in_little_memory("""
    devices a b c d e f g h
    faults repeat 10% delay 30
    a: blank body 50x50
    a: blank sweater 50x50
    a: place body in sweater at 1,1 as front
    a: detach front as mine
    settle
    tick 30
    """)
}
