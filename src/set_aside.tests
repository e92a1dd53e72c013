import server/scenarios { CommandResult }
import ./playing { agreed, apart, check }

const one_star = """
  devices aino eero liisa
  faults loss 40% repeat 20% delay 4 crash 10%
  aino: motif star .x. xxx .x.
  aino: blank yoke 3x4
  aino: place star in yoke at 1,1 as left
  """

// --- Overrides and clears that a detach missed ---

test "a clear that a detach missed is listed, and the copy keeps the override" (seed: Int) {
  source = """
    {one_star}
    aino: override left 2,2 o
    settle
    aino: clear left 2,2
    eero: detach left as mine
    """
  expect agreed(source, seed, "chart yoke").starts_with(". . x . | 3\n. x o x | 2\n. . x . | 1")
  expect agreed(source, seed, "status") == """
    motif      star    3x3
    motif      yoke    3x4
    copy       mine    3x3
    detached   left    mine in yoke at 1,1
    set aside  aino.5  clear left 2,2
    """
}

test "a missed override is listed with the clear that withdrew it" (seed: Int) {
  source = """
    {one_star}
    settle
    aino: override left 2,2 o
    aino: clear left 2,2
    eero: detach left as mine
    """
  expect agreed(source, seed, "status") == """
    motif      star    3x3
    motif      yoke    3x4
    copy       mine    3x3
    detached   left    mine in yoke at 1,1
    set aside  aino.4  override left 2,2 o
    set aside  aino.5  clear left 2,2
    """
}

test "of the edits that were replaced before a detach, the missed ones are listed" (seed: Int) {
  source = """
    {one_star}
    aino: override left 1,1 a
    aino: override left 1,1 b
    aino: override left 3,3 c
    aino: clear left 3,3
    settle
    aino: override left 2,2 d
    aino: override left 2,2 e
    aino: clear left 2,2
    eero: set yoke 1,4 f
    eero: set yoke 2,4 g
    eero: set yoke 3,4 h
    eero: detach left as mine
    """
  expect agreed(source, seed, "chart yoke").starts_with("h . x . | 3\ng x x x | 2\nf . x b | 1")
  expect agreed(source, seed, "status") == """
    motif      star     3x3
    motif      yoke     3x4
    copy       mine     3x3
    detached   left     mine in yoke at 1,1
    set aside  aino.8   override left 2,2 d
    set aside  aino.9   override left 2,2 e
    set aside  aino.10  clear left 2,2
    """
}

test "a second detach lists a clear that it missed, though the copy looks the same" (seed: Int) {
  source = """
    {one_star}
    aino: detach left as first
    aino: override left 2,2 o
    settle
    aino: clear left 2,2
    eero: clear left 2,2
    eero: detach left as second
    """
  expect agreed(source, seed, "chart yoke").starts_with(". . x . | 3\n. x x x | 2\n. . x . | 1")
  expect agreed(source, seed, "status") == """
    motif      star    3x3
    motif      yoke    3x4
    copy       first   3x3
    copy       second  3x3
    detached   left    second in yoke at 1,1
    set aside  aino.6  clear left 2,2
    """
}

test "what's set aside is listed oldest first" (seed: Int) {
  source = """
    {apart}
    aino: override right 1,1 o
    aino: override right 1,2 p
    aino: override right 1,1 q
    eero: set pair 1,1 x
    eero: set pair 1,1 y
    eero: detach right as mine
    """
  expect agreed(source, seed, "status").ends_with("""
    set aside  aino.5  override right 1,1 o
    set aside  aino.6  override right 1,2 p
    set aside  aino.7  override right 1,1 q
    """)
}

test "detaching an outer placement doesn't set aside an override on a nested one" (seed: Int) {
  source = """
    {one_star}
    aino: blank sweater 3x4
    aino: place yoke in sweater at 1,1 as front
    settle
    aino: override left 3,1 v
    eero: detach front as mine
    """
  expect agreed(source, seed, "chart yoke").starts_with(". . x v | 3")
  expect agreed(source, seed, "chart sweater").starts_with(". . x . | 3")
  expect not agreed(source, seed, "status").contains("set aside")
}

test "an override that an outer detach didn't copy stays in its motif, unlisted" with scenarios {
  input = """
    devices aino eero
    aino: motif star xx
    aino: blank band 1x3
    aino: place star in band at 1,1 as inner
    aino: blank yoke 1x4
    aino: place band in yoke at 1,1 as front
    settle
    aino: override inner 1,1 v
    eero: detach front as mine
    settle
    """
  stdout = """
    aino: chart yoke
        . . x x | 1
        --------+
        4 3 2 1
    aino: chart band
        . x v | 1
        ------+
        3 2 1
    aino: status
        motif     star   1x2
        motif     band   1x3
        motif     yoke   1x4
        copy      mine   1x3
        linked    inner  star in band at 1,1
        detached  front  mine in yoke at 1,1

    """
  check(input, ["aino: chart yoke", "aino: chart band", "aino: status"], CommandResult { stdout })
}

test "a detach sets aside only the edits to its own repeat" with scenarios {
  input = """
    devices aino eero liisa
    faults loss 30% repeat 10% delay 3 crash 5%
    aino: motif hook ab c.
    aino: blank cuff 2x8
    aino: place hook in cuff at 1,1 as band flipped repeat 1x4
    settle
    aino: override band 1,3 m
    aino: override band 1,1 k
    aino: set hook 1,1 o
    eero: detach band[1,3] as eeros
    liisa: detach band[1,2] as liisas
    settle
    """
  stdout = """
    aino: chart cuff
        c o c . c . c o | 2
        a b a b a b a k | 1
        ----------------+
        8 7 6 5 4 3 2 1
    aino: trace cuff 2,5
        cuff 2,5 is .
          band[1,3] shows eeros 2,1
          copied by eero.4: detach band[1,3] as eeros
          supplied by aino.1: motif hook 2x2
    aino: status
        motif      hook       2x2
        motif      cuff       2x8
        copy       eeros      2x2
        copy       liisas     2x2
        linked     band       hook in cuff at 1,1 flipped repeat 1x4
        detached   band[1,2]  liisas in cuff at 1,3
        detached   band[1,3]  eeros in cuff at 1,5
        set aside  aino.4     override band 1,3 m

    """
  check(input, ["aino: chart cuff", "aino: trace cuff 2,5", "aino: status"], CommandResult {
    stdout,
  })
}

// --- Detaches that lost ---

test "a copy keeps out an unseen override and a losing copy, and both are reported" (seed: Int) {
  source = """
    {apart}
    aino: override right 1,1 o
    eero: detach right as eeros
    liisa: set pair 1,1 x
    liisa: detach right as liisas
    """
  expect agreed(source, seed, "chart cuff").starts_with("a x b a |")
  expect agreed(source, seed, "chart liisas").starts_with("x a |")
  expect agreed(source, seed, "status").ends_with("""
    detached   right    eeros in cuff at 1,1
    set aside  aino.5   override right 1,1 o
    set aside  liisa.6  detach right as liisas
    """)
}

test "all that was done to a copy that lost the placement is listed" (seed: Int) {
  source = """
    {one_star}
    settle
    eero: detach left as eeros
    liisa: override left 1,1 a
    liisa: detach left as liisas
    liisa: override left 2,2 b
    liisa: clear left 2,2
    eero: override left 3,3 c
    eero: clear left 3,3
    """
  expect agreed(source, seed, "chart yoke").starts_with(". . x . | 3\n. x x x | 2\n. . x . | 1")
  expect agreed(source, seed, "status") == """
    motif      star     3x3
    motif      yoke     3x4
    copy       eeros    3x3
    copy       liisas   3x3
    detached   left     eeros in yoke at 1,1
    set aside  liisa.4  override left 1,1 a
    set aside  liisa.5  detach left as liisas
    set aside  liisa.6  override left 2,2 b
    set aside  liisa.7  clear left 2,2
    """
}

test "two detaches of one repeat compete, and the log has brackets where the lines did"
    with scenarios {
  input = """
    devices aino eero
    aino: motif dot xo
    aino: blank cuff 2x5
    aino: place dot in cuff at 1,1 as band repeat 2x2 gap 0x1
    aino: override band 2,1 v
    aino: override band 1,4 w
    settle
    aino: detach band[2,1] as ainos
    eero: clear band 2,1
    eero: detach band[2,1] as eeros
    eero: override band 2,2 e
    eero: clear band 1,4
    settle
    """
  stdout = """
    eero: chart cuff
        x o . x v | 2
        x o . x o | 1
        ----------+
        5 4 3 2 1
    eero: status
        motif      dot        1x2
        motif      cuff       2x5
        copy       ainos      1x2
        copy       eeros      1x2
        linked     band       dot in cuff at 1,1 repeat 2x2 gap 0x1
        detached   band[2,1]  ainos in cuff at 2,1
        set aside  eero.6     clear band 2,1
        set aside  eero.7     detach band[2,1] as eeros
        set aside  eero.8     override band 2,2 e
    eero: log
        aino.1: motif dot 1x2
        aino.2: blank cuff 2x5
        aino.3: place dot in cuff at 1,1 as band repeat 2x2 gap 0x1
        aino.4: override band 2,1 v
        aino.5: override band 1,4 w
        aino.6: detach band[2,1] as ainos
        eero.6: clear band 2,1
        eero.7: detach band[2,1] as eeros
        eero.8: override band 2,2 e
        eero.9: clear band 1,4

    """
  check(input, ["eero: chart cuff", "eero: status", "eero: log"], CommandResult { stdout })
}

// --- Work in a losing copy ---

test "a set on a copy whose detach lost is listed, and still takes effect" with scenarios {
  input = """
    devices aino eero
    aino: motif star xx
    aino: blank yoke 1x4
    aino: place star in yoke at 1,1 as left
    settle
    aino: detach left as a
    eero: detach left as e
    eero: set e 1,1 v
    settle
    """
  stdout = """
    aino: status
        motif      star    1x2
        motif      yoke    1x4
        copy       a       1x2
        copy       e       1x2
        detached   left    a in yoke at 1,1
        set aside  eero.4  detach left as e
        set aside  eero.5  set e 1,1 v
    eero: status
        motif      star    1x2
        motif      yoke    1x4
        copy       a       1x2
        copy       e       1x2
        detached   left    a in yoke at 1,1
        set aside  eero.4  detach left as e
        set aside  eero.5  set e 1,1 v
    eero: chart yoke
        . . x x | 1
        --------+
        4 3 2 1
    aino: trace e 1,1
        e 1,1 is v
          supplied by eero.5: set e 1,1 v

    """
  check(
    input,
    ["aino: status", "eero: status", "eero: chart yoke", "aino: trace e 1,1"],
    CommandResult { stdout },
  )
}

test "a recolour or a placement in a losing copy is listed, and nothing else is" with scenarios {
  input = """
    devices aino eero
    aino: motif star xx
    aino: blank yoke 1x4
    aino: place star in yoke at 1,1 as left
    settle
    aino: detach left as a
    eero: detach left as e
    aino: set a 1,1 k
    eero: recolour x o in e
    eero: motif dot d
    eero: place dot in e at 1,2 as spot
    eero: override spot 1,2 v
    eero: recolour o w
    eero: place e in yoke at 1,3 as far
    settle
    """
  stdout = """
    aino: status
        motif      star    1x2
        motif      yoke    1x4
        copy       a       1x2
        copy       e       1x2
        motif      dot     1x1
        detached   left    a in yoke at 1,1
        linked     spot    dot in e at 1,2
        linked     far     e in yoke at 1,3
        set aside  eero.4  detach left as e
        set aside  eero.5  recolour x o in e
        set aside  eero.7  place dot in e at 1,2 as spot
    aino: chart yoke
        v w x k | 1
        --------+
        4 3 2 1

    """
  check(input, ["aino: status", "aino: chart yoke"], CommandResult { stdout })
}

test "a change to a losing copy isn't listed once its maker knows, even after a crash"
    with scenarios {
  input = """
    devices aino eero
    aino: motif star xx
    aino: blank yoke 1x4
    aino: place star in yoke at 1,1 as left
    settle
    aino: detach left as a
    eero: detach left as e
    eero: set e 1,1 v
    settle
    crash eero
    restart eero
    eero: set e 1,1 w
    eero: remove left
    eero: place e in yoke at 1,1 as again
    eero: recolour x o in e
    settle
    """
  stdout = """
    aino: status
        motif      star    1x2
        motif      yoke    1x4
        copy       a       1x2
        copy       e       1x2
        linked     again   e in yoke at 1,1
        set aside  eero.4  detach left as e
        set aside  eero.5  set e 1,1 v
    aino: chart yoke
        . . o w | 1
        --------+
        4 3 2 1

    """
  check(input, ["aino: status", "aino: chart yoke"], CommandResult { stdout })
}

test "any member's change to a losing copy is listed, even if it was replaced" with scenarios {
  input = """
    devices aino eero liisa
    aino: motif star xx
    aino: blank yoke 1x4
    aino: place star in yoke at 1,1 as left
    settle
    split aino
    aino: detach left as a
    eero: detach left as e
    settle
    split liisa
    settle
    eero: set e 1,1 k
    liisa: set e 1,2 u
    liisa: set e 1,2 v
    heal
    settle
    """
  stdout = """
    aino: status
        motif      star     1x2
        motif      yoke     1x4
        copy       a        1x2
        copy       e        1x2
        detached   left     a in yoke at 1,1
        set aside  eero.4   detach left as e
        set aside  liisa.5  set e 1,2 u
        set aside  liisa.6  set e 1,2 v
    aino: chart e
        v k | 1
        ----+
        2 1

    """
  check(input, ["aino: status", "aino: chart e"], CommandResult { stdout })
}

test "work on a copy of a losing copy is listed, and work on another repeat isn't" with scenarios {
  input = """
    devices aino eero
    aino: motif star xx
    aino: blank yoke 1x4
    aino: place star in yoke at 1,1 as row repeat 1x2
    settle
    aino: detach row[1,1] as a
    eero: detach row[1,1] as e
    eero: detach row[1,1] as f
    eero: set f 1,1 v
    eero: detach row[1,2] as g
    eero: set g 1,1 w
    settle
    """
  stdout = """
    aino: status
        motif      star      1x2
        motif      yoke      1x4
        copy       a         1x2
        copy       e         1x2
        copy       f         1x2
        copy       g         1x2
        linked     row       star in yoke at 1,1 repeat 1x2
        detached   row[1,1]  a in yoke at 1,1
        detached   row[1,2]  g in yoke at 1,3
        set aside  eero.4    detach row[1,1] as e
        set aside  eero.5    detach row[1,1] as f
        set aside  eero.6    set f 1,1 v
    aino: chart yoke
        x w x x | 1
        --------+
        4 3 2 1

    """
  check(input, ["aino: status", "aino: chart yoke"], CommandResult { stdout })
}
