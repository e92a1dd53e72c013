// A slow network has many messages on their way at once, and most of them say the same thing.
import tasks
import ./playing { play }

const little_memory = tasks.Limits { memory: 4 << 20 }

test "a large copy reaches eight devices over a slow network, in little memory" {
  source = """
    devices a b c d e f g h
    faults repeat 10% delay 30
    a: blank body 50x50
    a: blank sweater 50x50
    a: place body in sweater at 1,1 as front
    a: detach front as mine
    settle
    tick 30
    """
  tasks.isolated(limits: little_memory, () => { _ = play(source) })
}

// The ways in which a message can be large. An announcement grows with the number of members.
type Bulk = large_motif | large_copy | many_edits | many_members

fn bulky_script(bulk: Bulk) -> Text {
  eight = "devices a b c d e f g h\na: blank body 40x40\n"
  match bulk {
    :large_motif => "{eight}a: motif drawn{" {"x".repeat(40)}".repeat(40)}"
    :large_copy =>
      "{eight}a: blank cuff 1x1\na: place body in cuff at 1,1 as front\na: detach front as mine"
    :many_edits => eight + "a: set body 1,1 x\n".repeat(300)
    :many_members => {
      members = List.filled_by(18, i => "m{i}")
      edits = members.map(member => "{member}: motif {member} x\n")
      "devices {members.join(" ")}\n{edits.join("")}"
    }
  }
}

test "no message has its own copy of what it carries" (seed: Int) {
  set_time_limit(120s)
  slowly = "faults loss 10% repeat 10% delay 30 crash 2%\nsettle\ntick 20"
  source = "{bulky_script(each(Bulk.all))}\n{slowly}"
  tasks.isolated(limits: little_memory, () => { _ = play(source, seed) })
}
