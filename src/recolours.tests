// Recolours: what they reach, how they merge, what they do to copies, and what's refused.
import server/scenarios { CommandResult }
import ./playing { agreed, apart, check }

test "a recolour reaches every motif and override, and traces name it" with scenarios {
  input = """
    devices aino
    aino: motif star .x. xvx
    aino: motif edge x.
    aino: blank yoke 3x7
    aino: set yoke 3,1 x
    aino: place star in yoke at 1,1 as band repeat 1x2 gap 0x1
    aino: override band 2,7 x
    """
  stdout = """
    aino: recolour x o  [aino.7]
    aino: chart yoke
        . . . . . . o | 3
        o o . . . o . | 2
        o v o . o v o | 1
        --------------+
        7 6 5 4 3 2 1
    aino: chart edge
        o . | 1
        ----+
        2 1
    aino: trace yoke 1,5
        yoke 1,5 is o
          band[1,2] shows star 1,1
          supplied by aino.7: recolour x o
    aino: trace yoke 2,7
        yoke 2,7 is o
          band[1,2] overrides it
          supplied by aino.7: recolour x o
    aino: trace yoke 1,2
        yoke 1,2 is v
          band[1,1] shows star 1,2
          supplied by aino.1: motif star 2x3

    """
  check(
    input,
    [
      "aino: recolour x o",
      "aino: chart yoke",
      "aino: chart edge",
      "aino: trace yoke 1,5",
      "aino: trace yoke 2,7",
      "aino: trace yoke 1,2",
    ],
    CommandResult { stdout },
  )
}

test "a recolour in one motif changes just its own stitches and overrides" with scenarios {
  input = """
    devices aino
    aino: motif star x.
    aino: blank yoke 1x4
    aino: blank cuff 1x3
    aino: place star in yoke at 1,1 as left
    aino: place star in cuff at 1,1 as small mirrored
    aino: override left 1,1 x
    aino: override small 1,2 x
    aino: set yoke 1,4 x
    """
  stdout = """
    aino: recolour x o in yoke  [aino.9]
    aino: chart yoke
        o . x o | 1
        --------+
        4 3 2 1
    aino: chart cuff
        . x x | 1
        ------+
        3 2 1
    aino: recolour x v in star  [aino.10]
    aino: chart yoke
        o . v o | 1
        --------+
        4 3 2 1
    aino: chart cuff
        . x v | 1
        ------+
        3 2 1
    aino: trace cuff 1,1
        cuff 1,1 is v
          small shows star 1,2
          supplied by aino.10: recolour x v in star

    """
  check(
    input,
    [
      "aino: recolour x o in yoke",
      "aino: chart yoke",
      "aino: chart cuff",
      "aino: recolour x v in star",
      "aino: chart yoke",
      "aino: chart cuff",
      "aino: trace cuff 1,1",
    ],
    CommandResult { stdout },
  )
}

test "blanks and hidden overrides are recoloured, and a clear still works" with scenarios {
  input = """
    devices aino
    aino: motif star ab
    aino: motif lid ccc
    aino: blank yoke 1x4
    aino: place star in yoke at 1,1 as left
    aino: override left 1,1 .
    aino: place lid in yoke at 1,1 as top
    aino: recolour . w
    aino: blank cuff 1x2
    aino: remove top
    aino: set star 1,1 d
    """
  stdout = """
    aino: chart yoke
        w w a w | 1
        --------+
        4 3 2 1
    aino: trace yoke 1,3
        yoke 1,3 is w
          supplied by aino.7: recolour . w
    aino: chart cuff
        . . | 1
        ----+
        2 1
    aino: clear left 1,1  [aino.11]
    aino: chart yoke
        w w a d | 1
        --------+
        4 3 2 1

    """
  check(
    input,
    [
      "aino: chart yoke",
      "aino: trace yoke 1,3",
      "aino: chart cuff",
      "aino: clear left 1,1",
      "aino: chart yoke",
    ],
    CommandResult { stdout },
  )
}

test "a recolour changes an unseen earlier edit, and not a later one" with scenarios {
  input = """
    devices aino eero liisa
    faults loss 30% repeat 20% delay 3 crash 5%
    aino: motif star xx..
    settle
    aino: set star 1,1 x
    eero: recolour x o
    liisa: set star 1,2 x
    settle
    """
  stdout = """
    aino: chart star
        o o x o | 1
        --------+
        4 3 2 1
    liisa: chart star
        o o x o | 1
        --------+
        4 3 2 1
    eero: trace star 1,1
        star 1,1 is o
          supplied by eero.2: recolour x o
    eero: trace star 1,2
        star 1,2 is x
          supplied by liisa.2: set star 1,2 x
    eero: log
        aino.1: motif star 1x4
        aino.2: set star 1,1 x
        eero.2: recolour x o
        liisa.2: set star 1,2 x

    """
  check(
    input,
    [
      "aino: chart star",
      "liisa: chart star",
      "eero: trace star 1,1",
      "eero: trace star 1,2",
      "eero: log",
    ],
    CommandResult { stdout },
  )
}

test "recolours that are made at once act in the order of edits" with scenarios {
  input = """
    devices aino eero liisa
    aino: motif star xxo.
    settle
    aino: set star 1,4 w
    eero: recolour x o
    liisa: recolour x b
    liisa: recolour o v in star
    settle
    """
  stdout = """
    eero: chart star
        w v v . | 1
        --------+
        4 3 2 1
    eero: trace star 1,3
        star 1,3 is v
          supplied by liisa.3: recolour o v in star
    eero: trace star 1,4
        star 1,4 is w
          supplied by aino.2: set star 1,4 w
    aino: log
        aino.1: motif star 1x4
        aino.2: set star 1,4 w
        eero.2: recolour x o
        liisa.2: recolour x b
        liisa.3: recolour o v in star

    """
  check(
    input,
    ["eero: chart star", "eero: trace star 1,3", "eero: trace star 1,4", "aino: log"],
    CommandResult { stdout },
  )
}

test "a recolour of the whole design spares a copy, whether it's earlier or later" (seed: Int) {
  for member in ["aino", "eero", "liisa"] {
    source = "{apart}\neero: detach left as mine\n{member}: recolour a o"
    expect agreed(source, seed, "chart cuff").starts_with("a b b o | 1")
  }
}

test "a copy is recoloured by name, and the overrides on its placement aren't" (seed: Int) {
  source = """
    {apart}
    eero: set pair 1,1 a
    eero: detach left as mine
    eero: override left 1,3 a
    eero: recolour a o in mine
    """
  expect agreed(source, seed, "chart cuff").starts_with("o a a a | 1")
  expect agreed(source, seed, "trace cuff 1,4")
    == "cuff 1,4 is o\n  left shows mine 1,2\n  supplied by eero.8: recolour a o in mine"
  expect agreed("{source}\neero: recolour a v", seed, "chart cuff").starts_with("o v v v | 1")
}

test "a recolour needs a name that means one motif, and may find nothing" with scenarios {
  input = """
    devices aino eero
    aino: motif star x.
    eero: motif star .x
    settle
    """
  stdout = """
    aino: recolour x o in star@eero.1  [aino.2]
    aino: recolour q z  [aino.3]
    aino: chart star@aino.1
        x . | 1
        ----+
        2 1
    aino: chart star@eero.1
        . o | 1
        ----+
        2 1
    aino: log
        aino.1: motif star 1x2
        eero.1: motif star 1x2
        aino.2: recolour x o in star@eero.1
        aino.3: recolour q z

    """
  stderr = """
    motifs: extra line 1: aino: recolour x o in rose: there's no motif called rose on this device
    motifs: extra line 2: aino: recolour x o in star: that name is shared, so write star@aino.1 or star@eero.1

    """
  check(
    input,
    [
      "aino: recolour x o in rose",
      "aino: recolour x o in star",
      "aino: recolour x o in star@eero.1",
      "aino: recolour q z",
      "aino: chart star@aino.1",
      "aino: chart star@eero.1",
      "aino: log",
    ],
    CommandResult { exit_code: 1, stdout, stderr },
  )
}

test "a recolour to the same stitch makes the script unreadable" with scenarios {
  input = """
    devices aino
    aino: motif star x.
    aino: recolour x x
    """
  stderr = "motifs: line 3: expected two different stitches, not 'x x'\n"
  check(input, ["aino: chart star"], CommandResult { exit_code: 2, stderr })
}
