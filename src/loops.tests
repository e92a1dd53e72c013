// Loops that a merge makes, and the placements that are suspended to break them.
import server/scenarios { CommandResult }
import ./playing { agreed, apart, check }

const looped: [u8] = embed "../examples/loop.knit"

test "a suspended placement is shown once its loop is broken" (seed: Int) {
  expect agreed(looped.utf8_lossy(), seed, "chart marja").starts_with("o ~ ~ o | 2\n~ ~ ~ o | 1")
}

test "three members close a loop between them, and all suspend the same placement" (seed: Int) {
  source = """
    {apart}
    aino: motif dot o
    heal
    settle
    liisa: place cuff in dot at 1,1 as by-liisa
    eero: place dot in pair at 1,1 as by-eero
    aino: place pair in cuff at 1,2 as by-aino
    """
  suspended = agreed(source, seed, "status").lines().filter(line => line.starts_with("suspended"))
  expect suspended == ["suspended  by-liisa  cuff in dot at 1,1"]
}

test "a suspended placement can't be detached, and comes back with its overrides" with scenarios {
  input = """
    devices aino eero liisa
    aino: motif rose rr
    aino: motif leaf ll
    aino: motif vine vv
    settle
    aino: place rose in leaf at 1,2 as bud
    eero: place leaf in vine at 1,2 as shoot
    liisa: place vine in rose at 1,2 as stem
    liisa: override stem 1,2 o
    settle
    """
  stdout = """
    eero: status
        motif      rose   1x2
        motif      leaf   1x2
        motif      vine   1x2
        linked     bud    rose in leaf at 1,2
        linked     shoot  leaf in vine at 1,2
        suspended  stem   vine in rose at 1,2
    eero: chart rose
        r r | 1
        ----+
        2 1
    eero: detach bud as kept  [eero.6]
    eero: chart rose
        o r | 1
        ----+
        2 1
    eero: chart leaf
        r l | 1
        ----+
        2 1

    """
  stderr = """
    motifs: extra line 2: eero: detach stem as mine: stem is suspended, and shows no stitches

    """
  check(
    input,
    [
      "eero: status",
      "eero: detach stem as mine",
      "eero: chart rose",
      "eero: detach bud as kept",
      "eero: chart rose",
      "eero: chart leaf",
    ],
    CommandResult { exit_code: 1, stdout, stderr },
  )
}

test "a loop suspends the linked repeats, and a detached one stays shown" with scenarios {
  input = """
    devices aino eero
    aino: motif leaf ab
    aino: motif vine 123456
    settle
    aino: place vine in leaf at 1,2 as sprig
    eero: place leaf in vine at 1,1 as leaves repeat 1x3
    eero: detach leaves[1,2] as kept
    settle
    """
  stdout = """
    aino: chart vine
        1 2 a b 5 6 | 1
        ------------+
        6 5 4 3 2 1
    aino: chart leaf
        6 b | 1
        ----+
        2 1
    aino: status
        motif      leaf         1x2
        motif      vine         1x6
        copy       kept         1x2
        linked     sprig        vine in leaf at 1,2
        suspended  leaves       leaf in vine at 1,1 repeat 1x3
        detached   leaves[1,2]  kept in vine at 1,3
    aino: remove sprig  [aino.5]
    aino: chart vine
        a b a b a b | 1
        ------------+
        6 5 4 3 2 1

    """
  check(
    input,
    [
      "aino: chart vine", "aino: chart leaf", "aino: status", "aino: remove sprig",
      "aino: chart vine",
    ],
    CommandResult { stdout },
  )
}
