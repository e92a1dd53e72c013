// The command's arguments, output and exit codes, with the real main on a simulated machine.
import server/scenarios { CommandResult, run_command, write_file }

const dot = "devices aino eero\naino: motif dot x.\nsettle\neero: chart dot\n"

fn with_tool(scene: fn()) {
  scenarios.run(main, autostart: false, files: [("dot", dot)], scene)
}

test "a script prints each line and what came of it" with scenarios {
  stdout = """
    aino: motif dot x.  [aino.1]
    settle  [tick 3, sent 8, lost 0, repeated 0, crashes 0]
    eero: chart dot
        x . | 1
        ----+
        2 1

    """
  with_tool(() => {
    expect run_command("dot") == CommandResult { stdout }
    expect run_command("-", input: "\u{feff}{dot}") == CommandResult { stdout }
  })
}

test "with extra lines, only those are printed" with scenarios {
  stdout = "eero: trace dot 1,2\n    dot 1,2 is x\n      supplied by aino.1: motif dot 1x2\n"
  with_tool(() => {
    expect run_command("dot 'eero: trace dot 1,2'") == CommandResult { stdout }
  })
}

test "a refused line is reported, and the script goes on" with scenarios {
  with_tool(() => {
    expect run_command("dot 'eero: trace dot 2,1' 'crash eero' 'eero: log'") == CommandResult {
      exit_code: 1,
      stdout: "crash eero\n",
      stderr: "motifs: extra line 1: eero: trace dot 2,1: 2,1 is outside dot\n"
        + "motifs: extra line 3: eero: log: that device is down\n",
    }
  })
}

test "nothing is played unless the whole script can be read" with scenarios {
  with_tool(() => {
    write_file("latin1", [u8(0xe4)])
    write_file("typo", "{dot}tick tock")
    for (file, message) in [
      ("missing", "\"missing\": no such file or folder"),
      ("latin1", "the script isn't UTF-8"),
      ("typo", "line 5: expected a number of ticks, not 'tock'"),
    ] {
      expect run_command(file) == CommandResult { exit_code: 2, stderr: "motifs: {message}\n" }
    }
  })
}

test "the largest motifs and the longest delay are accepted" with scenarios {
  input = """
    devices aino eero
    faults delay 1000
    aino: blank body 1000x1000
    eero: blank scarf 20000x50
    settle
    """
  stdout = "aino: status\n    motif  body   1000x1000\n    motif  scarf  20000x50\n"
  with_tool(() => {
    expect run_command("- 'aino: status'", input: input) == CommandResult { stdout }
  })
}

test "a motif or a delay that's over its limit makes the script unreadable" with scenarios {
  (too_large, too_slow) =
    ("a motif can have at most 1000000 stitches", "a delay can be at most 1000 ticks")
  (line, message) = each(
    ("aino: blank body 101x9901", too_large),
    ("aino: blank body 100000x100000", too_large),
    ("faults loss 10% delay 1001", too_slow),
    ("faults delay 4294967295", too_slow),
  )
  with_tool(() => {
    expect run_command("-", input: "devices aino eero\naino: motif dot x\n{line}\n")
      == CommandResult { exit_code: 2, stderr: "motifs: line 3: {message}\n" }
  })
}

test "the seed decides the faults" with scenarios {
  stormy = "dot 'faults loss 50% repeat 20% crash 10% delay 3' 'tick 100' --seed"
  with_tool(() => {
    first = run_command("{stormy} 1")
    expect run_command("{stormy} 1") == first
    expect run_command("{stormy} 2").stdout != first.stdout
  })
}

// This is also the sample that a thorough run damages.
test "a script can have every kind of line" with scenarios {
  input = """
    # A cuff
    devices aino eero liisa
    faults loss 10% repeat 10% delay 2 crash 5%
    aino: motif tähti ab cd
    aino: blank cuff 2x4
    aino: place tähti in cuff at 1,3 as left mirrored flipped
    aino: place tähti in cuff at 1,1 as right
    aino: place tähti in cuff at 0,2 as low
    aino: remove low
    settle
    split aino | eero
    aino: set tähti@aino.1 1,1 x
    eero: override right 2,1 o
    eero: override right 2,2 o
    eero: clear right 2,2
    liisa: detach left as mine
    crash liisa
    tick 2
    restart liisa
    heal
    settle
    eero: recolour o v
    eero: recolour v o in cuff
    eero: status
    eero: log
    eero: trace cuff 2,4
    """
  stdout = "aino: chart cuff\n    d c a o | 2\n    b a c x | 1\n    --------+\n    4 3 2 1\n"
  with_tool(() => {
    expect run_command("- 'aino: chart cuff'", input: input) == CommandResult { stdout }
  })
}
