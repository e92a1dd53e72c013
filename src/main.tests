// These tests run the real main on a simulated machine.
import server/scenarios { CommandResult, run_command, write_file }
import ./playing { check }

const dot = "devices aino eero\naino: motif dot x.\nsettle\neero: chart dot\n"

fn with_tool(scene: fn()) {
  scenarios.run(main, autostart: false, files: [("dot", dot)], scene)
}

test "a script prints each line and what came of it" with scenarios {
  stdout = """
    aino: motif dot x.  [aino.1]
    settle  [tick 3, sent 8, lost 0, repeated 0, crashes 0]
    eero: chart dot
        x . | 1
        ----+
        2 1

    """
  with_tool(() => {
    expect run_command("dot") == CommandResult { stdout }
    expect run_command("-", input: "\u{feff}{dot}") == CommandResult { stdout }
  })
}

test "with extra lines, only those are printed" with scenarios {
  stdout = "eero: trace dot 1,2\n    dot 1,2 is x\n      supplied by aino.1: motif dot 1x2\n"
  with_tool(() => {
    expect run_command("dot 'eero: trace dot 1,2'") == CommandResult { stdout }
  })
}

test "a refused line is reported, and the script goes on" with scenarios {
  with_tool(() => {
    expect run_command("dot 'eero: trace dot 2,1' 'crash eero' 'eero: log'") == CommandResult {
      exit_code: 1,
      stdout: "crash eero\n",
      stderr: "motifs: extra line 1: eero: trace dot 2,1: 2,1 is outside dot\n"
        + "motifs: extra line 3: eero: log: that device is down\n",
    }
  })
}

test "nothing is played unless the whole script can be read" with scenarios {
  with_tool(() => {
    write_file("latin1", [u8(0xe4)])
    write_file("typo", "{dot}tick tock")
    for (file, message) in [
      ("missing", "\"missing\": no such file or folder"),
      ("latin1", "the script isn't UTF-8"),
      ("typo", "line 5: expected a number of ticks, not 'tock'"),
    ] {
      expect run_command(file) == CommandResult { exit_code: 2, stderr: "motifs: {message}\n" }
    }
  })
}

test "the largest motifs and the longest delay are accepted" with scenarios {
  input = """
    devices aino eero
    faults delay 1000
    aino: blank body 1000x1000
    eero: blank scarf 20000x50
    settle
    """
  stdout = "aino: status\n    motif  body   1000x1000\n    motif  scarf  20000x50\n"
  with_tool(() => {
    expect run_command("- 'aino: status'", input: input) == CommandResult { stdout }
  })
}

test "a motif or a delay that's over its limit makes the script unreadable" with scenarios {
  (too_large, too_slow) =
    ("a motif can have at most 1000000 stitches", "a delay can be at most 1000 ticks")
  (line, message) = each(
    ("aino: blank body 101x9901", too_large),
    ("aino: blank body 100000x100000", too_large),
    ("faults loss 10% delay 1001", too_slow),
    ("faults delay 4294967295", too_slow),
  )
  with_tool(() => {
    expect run_command("-", input: "devices aino eero\naino: motif dot x\n{line}\n")
      == CommandResult { exit_code: 2, stderr: "motifs: line 3: {message}\n" }
  })
}

test "the seed decides the faults" with scenarios {
  stormy = "dot 'faults loss 50% repeat 20% crash 10% delay 3' 'tick 100' --seed"
  with_tool(() => {
    first = run_command("{stormy} 1")
    expect run_command("{stormy} 1") == first
    expect run_command("{stormy} 2").stdout != first.stdout
  })
}

// This is also the sample that a thorough run damages.
test "a script can have every kind of line" with scenarios {
  input = """
    # A cuff
    devices aino eero liisa
    faults loss 10% repeat 10% delay 2 crash 5%
    aino: motif tähti ab cd
    aino: blank cuff 2x4
    aino: place tähti in cuff at 1,3 as left mirrored flipped
    aino: place tähti in cuff at 1,1 as right
    aino: place tähti in cuff at 0,2 as low
    aino: remove low
    settle
    split aino | eero
    aino: set tähti@aino.1 1,1 x
    eero: override right 2,1 o
    eero: override right 2,2 o
    eero: clear right 2,2
    liisa: detach left as mine
    crash liisa
    tick 2
    restart liisa
    heal
    settle
    eero: recolour o v
    eero: recolour v o in cuff
    eero: status
    eero: log
    eero: trace cuff 2,4
    """
  stdout = "aino: chart cuff\n    d c a o | 2\n    b a c x | 1\n    --------+\n    4 3 2 1\n"
  with_tool(() => {
    expect run_command("- 'aino: chart cuff'", input: input) == CommandResult { stdout }
  })
}

test "a detach sets aside only the edits to its own repeat" with scenarios {
  input = """
    devices aino eero liisa
    faults loss 30% repeat 10% delay 3 crash 5%
    aino: motif hook ab c.
    aino: blank cuff 2x8
    aino: place hook in cuff at 1,1 as band flipped repeat 1x4
    settle
    aino: override band 1,3 m
    aino: override band 1,1 k
    aino: set hook 1,1 o
    eero: detach band[1,3] as eeros
    liisa: detach band[1,2] as liisas
    settle
    """
  stdout = """
    aino: chart cuff
        c o c . c . c o | 2
        a b a b a b a k | 1
        ----------------+
        8 7 6 5 4 3 2 1
    aino: trace cuff 2,5
        cuff 2,5 is .
          band[1,3] shows eeros 2,1
          copied by eero.4: detach band[1,3] as eeros
          supplied by aino.1: motif hook 2x2
    aino: status
        motif      hook       2x2
        motif      cuff       2x8
        copy       eeros      2x2
        copy       liisas     2x2
        linked     band       hook in cuff at 1,1 flipped repeat 1x4
        detached   band[1,2]  liisas in cuff at 1,3
        detached   band[1,3]  eeros in cuff at 1,5
        set aside  aino.4     override band 1,3 m

    """
  check(input, ["aino: chart cuff", "aino: trace cuff 2,5", "aino: status"], CommandResult {
    stdout,
  })
}

test "two detaches of one repeat compete, and the log has brackets where the lines did"
    with scenarios {
  input = """
    devices aino eero
    aino: motif dot xo
    aino: blank cuff 2x5
    aino: place dot in cuff at 1,1 as band repeat 2x2 gap 0x1
    aino: override band 2,1 v
    aino: override band 1,4 w
    settle
    aino: detach band[2,1] as ainos
    eero: clear band 2,1
    eero: detach band[2,1] as eeros
    eero: override band 2,2 e
    eero: clear band 1,4
    settle
    """
  stdout = """
    eero: chart cuff
        x o . x v | 2
        x o . x o | 1
        ----------+
        5 4 3 2 1
    eero: status
        motif      dot        1x2
        motif      cuff       2x5
        copy       ainos      1x2
        copy       eeros      1x2
        linked     band       dot in cuff at 1,1 repeat 2x2 gap 0x1
        detached   band[2,1]  ainos in cuff at 2,1
        set aside  eero.6     clear band 2,1
        set aside  eero.7     detach band[2,1] as eeros
        set aside  eero.8     override band 2,2 e
    eero: log
        aino.1: motif dot 1x2
        aino.2: blank cuff 2x5
        aino.3: place dot in cuff at 1,1 as band repeat 2x2 gap 0x1
        aino.4: override band 2,1 v
        aino.5: override band 1,4 w
        aino.6: detach band[2,1] as ainos
        eero.6: clear band 2,1
        eero.7: detach band[2,1] as eeros
        eero.8: override band 2,2 e
        eero.9: clear band 1,4

    """
  check(input, ["eero: chart cuff", "eero: status", "eero: log"], CommandResult { stdout })
}

test "a loop suspends the linked repeats, and a detached one stays shown" with scenarios {
  input = """
    devices aino eero
    aino: motif leaf ab
    aino: motif vine 123456
    settle
    aino: place vine in leaf at 1,2 as sprig
    eero: place leaf in vine at 1,1 as leaves repeat 1x3
    eero: detach leaves[1,2] as kept
    settle
    """
  stdout = """
    aino: chart vine
        1 2 a b 5 6 | 1
        ------------+
        6 5 4 3 2 1
    aino: chart leaf
        6 b | 1
        ----+
        2 1
    aino: status
        motif      leaf         1x2
        motif      vine         1x6
        copy       kept         1x2
        linked     sprig        vine in leaf at 1,2
        suspended  leaves       leaf in vine at 1,1 repeat 1x3
        detached   leaves[1,2]  kept in vine at 1,3
    aino: remove sprig  [aino.5]
    aino: chart vine
        a b a b a b | 1
        ------------+
        6 5 4 3 2 1

    """
  check(
    input,
    [
      "aino: chart vine", "aino: chart leaf", "aino: status", "aino: remove sprig",
      "aino: chart vine",
    ],
    CommandResult { stdout },
  )
}

test "a set on a copy whose detach lost is listed, and still takes effect" with scenarios {
  input = """
    devices aino eero
    aino: motif star xx
    aino: blank yoke 1x4
    aino: place star in yoke at 1,1 as left
    settle
    aino: detach left as a
    eero: detach left as e
    eero: set e 1,1 v
    settle
    """
  stdout = """
    aino: status
        motif      star    1x2
        motif      yoke    1x4
        copy       a       1x2
        copy       e       1x2
        detached   left    a in yoke at 1,1
        set aside  eero.4  detach left as e
        set aside  eero.5  set e 1,1 v
    eero: status
        motif      star    1x2
        motif      yoke    1x4
        copy       a       1x2
        copy       e       1x2
        detached   left    a in yoke at 1,1
        set aside  eero.4  detach left as e
        set aside  eero.5  set e 1,1 v
    eero: chart yoke
        . . x x | 1
        --------+
        4 3 2 1
    aino: trace e 1,1
        e 1,1 is v
          supplied by eero.5: set e 1,1 v

    """
  check(
    input,
    ["aino: status", "eero: status", "eero: chart yoke", "aino: trace e 1,1"],
    CommandResult { stdout },
  )
}

test "a recolour or a placement in a losing copy is listed, and nothing else is" with scenarios {
  input = """
    devices aino eero
    aino: motif star xx
    aino: blank yoke 1x4
    aino: place star in yoke at 1,1 as left
    settle
    aino: detach left as a
    eero: detach left as e
    aino: set a 1,1 k
    eero: recolour x o in e
    eero: motif dot d
    eero: place dot in e at 1,2 as spot
    eero: override spot 1,2 v
    eero: recolour o w
    eero: place e in yoke at 1,3 as far
    settle
    """
  stdout = """
    aino: status
        motif      star    1x2
        motif      yoke    1x4
        copy       a       1x2
        copy       e       1x2
        motif      dot     1x1
        detached   left    a in yoke at 1,1
        linked     spot    dot in e at 1,2
        linked     far     e in yoke at 1,3
        set aside  eero.4  detach left as e
        set aside  eero.5  recolour x o in e
        set aside  eero.7  place dot in e at 1,2 as spot
    aino: chart yoke
        v w x k | 1
        --------+
        4 3 2 1

    """
  check(input, ["aino: status", "aino: chart yoke"], CommandResult { stdout })
}

test "a change to a losing copy isn't listed once its maker knows, even after a crash"
    with scenarios {
  input = """
    devices aino eero
    aino: motif star xx
    aino: blank yoke 1x4
    aino: place star in yoke at 1,1 as left
    settle
    aino: detach left as a
    eero: detach left as e
    eero: set e 1,1 v
    settle
    crash eero
    restart eero
    eero: set e 1,1 w
    eero: remove left
    eero: place e in yoke at 1,1 as again
    eero: recolour x o in e
    settle
    """
  stdout = """
    aino: status
        motif      star    1x2
        motif      yoke    1x4
        copy       a       1x2
        copy       e       1x2
        linked     again   e in yoke at 1,1
        set aside  eero.4  detach left as e
        set aside  eero.5  set e 1,1 v
    aino: chart yoke
        . . o w | 1
        --------+
        4 3 2 1

    """
  check(input, ["aino: status", "aino: chart yoke"], CommandResult { stdout })
}

test "any member's change to a losing copy is listed, even if it was replaced" with scenarios {
  input = """
    devices aino eero liisa
    aino: motif star xx
    aino: blank yoke 1x4
    aino: place star in yoke at 1,1 as left
    settle
    split aino
    aino: detach left as a
    eero: detach left as e
    settle
    split liisa
    settle
    eero: set e 1,1 k
    liisa: set e 1,2 u
    liisa: set e 1,2 v
    heal
    settle
    """
  stdout = """
    aino: status
        motif      star     1x2
        motif      yoke     1x4
        copy       a        1x2
        copy       e        1x2
        detached   left     a in yoke at 1,1
        set aside  eero.4   detach left as e
        set aside  liisa.5  set e 1,2 u
        set aside  liisa.6  set e 1,2 v
    aino: chart e
        v k | 1
        ----+
        2 1

    """
  check(input, ["aino: status", "aino: chart e"], CommandResult { stdout })
}

test "work on a copy of a losing copy is listed, and work on another repeat isn't" with scenarios {
  input = """
    devices aino eero
    aino: motif star xx
    aino: blank yoke 1x4
    aino: place star in yoke at 1,1 as row repeat 1x2
    settle
    aino: detach row[1,1] as a
    eero: detach row[1,1] as e
    eero: detach row[1,1] as f
    eero: set f 1,1 v
    eero: detach row[1,2] as g
    eero: set g 1,1 w
    settle
    """
  stdout = """
    aino: status
        motif      star      1x2
        motif      yoke      1x4
        copy       a         1x2
        copy       e         1x2
        copy       f         1x2
        copy       g         1x2
        linked     row       star in yoke at 1,1 repeat 1x2
        detached   row[1,1]  a in yoke at 1,1
        detached   row[1,2]  g in yoke at 1,3
        set aside  eero.4    detach row[1,1] as e
        set aside  eero.5    detach row[1,1] as f
        set aside  eero.6    set f 1,1 v
    aino: chart yoke
        x w x x | 1
        --------+
        4 3 2 1

    """
  check(input, ["aino: status", "aino: chart yoke"], CommandResult { stdout })
}
