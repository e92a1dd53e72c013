// Repeated placements: making them, changing one repeat, and what's refused.
import server/scenarios { CommandResult }
import ./playing { agreed, attempt, check, play }

const field: [u8] = embed "../examples/field.knit"

test "one line repeats a motif up and across, and a trace names the repeat" with scenarios {
  input = """
    devices aino eero
    aino: motif hook ab. c..
    aino: blank body 5x9
    aino: place hook in body at 1,0 as field gap 1x1 repeat 2x3 mirrored
    settle
    eero: set hook 1,2 o
    aino: override field 4,5 v
    aino: set body 3,3 +
    settle
    """
  stdout = """
    eero: chart body
        b a . . b a . . b | 5
        o c . . v c . . o | 4
        . . . . . . + . . | 3
        b a . . b a . . b | 2
        o c . . o c . . o | 1
        ------------------+
        9 8 7 6 5 4 3 2 1
    eero: trace body 5,8
        body 5,8 is a
          field[2,3] shows hook 2,3
          supplied by aino.1: motif hook 2x3
    eero: trace body 4,5
        body 4,5 is v
          field[2,2] overrides it
          supplied by aino.4: override field 4,5 v
    eero: status
        motif   hook   2x3
        motif   body   5x9
        linked  field  hook in body at 1,0 mirrored repeat 2x3 gap 1x1

    """
  check(
    input,
    ["eero: chart body", "eero: trace body 5,8", "eero: trace body 4,5", "eero: status"],
    CommandResult { stdout },
  )
}

test "an edit, an override, a detach and a removal each reach the right repeat" (seed: Int) {
  chart = agreed(field.utf8_lossy(), seed, "chart body")
  expect chart.lines()[1] == "x o x . . . . . x o x | 5"
  expect chart.lines()[4] == "x x x . x o x . x v x | 2"
}

test "a removed repeat leaves a gap, even if it was detached at the same time" with scenarios {
  input = """
    devices aino eero
    aino: motif dot xo
    aino: motif line -
    aino: blank cuff 1x8
    aino: place line in cuff at 1,1 as ground repeat 1x8 gap 0x0
    aino: place dot in cuff at 1,1 as band repeat 1x3 gap 0x1
    settle
    aino: remove band[1,2]
    eero: detach band[1,2] as mine
    settle
    eero: override ground 1,4 v
    """
  stdout = """
    eero: chart cuff
        x o - - v - x o | 1
        ----------------+
        8 7 6 5 4 3 2 1
    eero: status
        motif    dot        1x2
        motif    line       1x1
        motif    cuff       1x8
        copy     mine       1x2
        linked   ground     line in cuff at 1,1 repeat 1x8
        linked   band       dot in cuff at 1,1 repeat 1x3 gap 0x1
        removed  band[1,2]  from cuff at 1,4
    eero: remove band  [eero.8]
    eero: chart cuff
        - - - - v - - - | 1
        ----------------+
        8 7 6 5 4 3 2 1
    eero: status
        motif   dot     1x2
        motif   line    1x1
        motif   cuff    1x8
        copy    mine    1x2
        linked  ground  line in cuff at 1,1 repeat 1x8

    """
  check(
    input,
    ["eero: chart cuff", "eero: status", "eero: remove band", "eero: chart cuff", "eero: status"],
    CommandResult { stdout },
  )
}

test "one of a million repeats is detached, and an edit reaches the rest" with scenarios {
  input = """
    devices aino eero
    aino: motif dot x
    aino: blank body 1000x1000
    aino: place dot in body at 1,1 as field repeat 1000x1000
    settle
    eero: detach field[500,2] as mine
    aino: set dot 1,1 o
    settle
    """
  stdout = """
    eero: trace body 1000,999
        body 1000,999 is o
          field[1000,999] shows dot 1,1
          supplied by aino.4: set dot 1,1 o
    eero: status
        motif     dot           1x1
        motif     body          1000x1000
        copy      mine          1x1
        linked    field         dot in body at 1,1 repeat 1000x1000
        detached  field[500,2]  mine in body at 500,2

    """
  check(input, ["eero: trace body 1000,999", "eero: status"], CommandResult { stdout })
}

test "a repeat of 0 makes the script unreadable" with scenarios {
  input = """
    devices aino
    aino: motif dot x
    aino: blank cuff 1x8
    aino: place dot in cuff at 1,1 as good repeat 1x2
    aino: place dot in cuff at 1,3 as bad repeat 0x3
    """
  stderr = """
    motifs: line 5: expected repeats such as 15x30, each from 1 to 1000000, not '0x3'

    """
  check(input, [], CommandResult { exit_code: 2, stderr })
}

test "a device refuses gaps, missing repeats, and repeats that miss the chart or span too much"
    with scenarios {
  input = """
    devices aino
    aino: motif dot xo
    aino: blank cuff 1x8
    aino: place dot in cuff at 1,1 as band repeat 1x3 gap 0x1
    aino: remove band[1,3]
    """
  stdout = """
    aino: set cuff 1,7 +  [aino.5]
    aino: chart cuff
        . + . x o . x o | 1
        ----------------+
        8 7 6 5 4 3 2 1

    """
  stderr = """
    motifs: extra line 1: aino: override band 1,3 v: band has no repeat at 1,3
    motifs: extra line 2: aino: override band 1,7 v: band has no repeat at 1,7
    motifs: extra line 3: aino: detach band as all: band is repeated, so name one repeat, such as band[1,1]
    motifs: extra line 4: aino: detach band[2,1] as above: there's no placement called band[2,1] on this device
    motifs: extra line 5: aino: detach band[1,3] as gone: there's no placement called band[1,3] on this device
    motifs: extra line 6: aino: place dot in cuff at 1,-1 as astride repeat 1x2 gap 0x8: none of the placement would be on the chart
    motifs: extra line 7: aino: place dot in cuff at 1,1 as huge repeat 1000x500 gap 0x1: a placement can span at most 1000000 stitches, gaps included

    """
  check(
    input,
    [
      "aino: override band 1,3 v",
      "aino: override band 1,7 v",
      "aino: detach band as all",
      "aino: detach band[2,1] as above",
      "aino: detach band[1,3] as gone",
      "aino: place dot in cuff at 1,-1 as astride repeat 1x2 gap 0x8",
      "aino: place dot in cuff at 1,1 as huge repeat 1000x500 gap 0x1",
      "aino: set cuff 1,7 +",
      "aino: chart cuff",
    ],
    CommandResult { exit_code: 1, stdout, stderr },
  )
}

const bands = """
  devices aino eero
  faults loss 40% repeat 20% delay 4 crash 10%
  aino: motif dot ab
  aino: blank cuff 2x4
  aino: place dot in cuff at 1,1 as spot repeat 1x1 gap 2x2
  settle
  aino: place dot in cuff at 1,1 as band repeat 1x2
  eero: place dot in cuff at 1,1 as band repeat 2x10 mirrored
  settle
  """

test "repeats of a shared name go by its full name, and are listed by number" (seed: Int) {
  source = """
    {bands}
    aino: remove band@eero.4[2,1]
    aino: remove band@eero.4[1,10]
    aino: detach band@eero.4[1,2] as mine
    eero: remove band@aino.4[1,1]
    eero: remove band@aino.4[1,2]
    """
  expect agreed(source, seed, "trace cuff 1,3").contains("band@eero.4[1,2] shows mine 1,1")
  expect agreed(source, seed, "status").ends_with("""
    linked    spot               dot in cuff at 1,1
    linked    band@aino.4        dot in cuff at 1,1 repeat 1x2
    removed   band@aino.4[1,1]   from cuff at 1,1
    removed   band@aino.4[1,2]   from cuff at 1,3
    linked    band@eero.4        dot in cuff at 1,1 mirrored repeat 2x10
    detached  band@eero.4[1,2]   mine in cuff at 1,3
    removed   band@eero.4[1,10]  from cuff at 1,19
    removed   band@eero.4[2,1]   from cuff at 2,1
    """)
}

fn refusal_after_bands(line: Str) -> Text {
  var group = play(bands)
  :refused(reason) = attempt(edit group, "aino: {line}") else return "accepted"
  reason
}

test "brackets that name no repeat are refused as an unknown placement is" {
  word = each(
    "spot[1,1]",
    "none[01,1]",
    "band[3,1]",
    "band[0,1]",
    "band[1,1000001]",
    "band[1,1",
    "band[x]",
    "[1,1]",
  )
  expect refusal_after_bands(each("remove {word}", "detach {word} as mine"))
    == "there's no placement called {word} on this device"
}

test "a repeat's number doesn't choose between placements of one name" {
  expect refusal_after_bands("remove band[2,1]")
    == "that name is shared, so write band@aino.4 or band@eero.4"
}

test "a repeat of a shared name is removed by the full name" with scenarios {
  input = """
    devices aino eero
    aino: motif dot xo
    aino: blank cuff 1x6
    settle
    aino: place dot in cuff at 1,1 as band repeat 1x2
    eero: place dot in cuff at 1,1 as band repeat 1x3 mirrored
    settle
    """
  stdout = """
    aino: remove band@eero.3[1,1]  [aino.4]
    aino: chart cuff
        o x o x x o | 1
        ------------+
        6 5 4 3 2 1
    aino: remove band@aino.3  [aino.5]
    aino: log
        aino.1: motif dot 1x2
        aino.2: blank cuff 1x6
        aino.3: place dot in cuff at 1,1 as band repeat 1x2
        eero.3: place dot in cuff at 1,1 as band mirrored repeat 1x3
        aino.4: remove band[1,1]
        aino.5: remove band@aino.3

    """
  stderr = """
    motifs: extra line 1: aino: remove band[1,3]: that name is shared, so write band@aino.3 or band@eero.3

    """
  check(
    input,
    [
      "aino: remove band[1,3]",
      "aino: remove band@eero.3[1,1]",
      "aino: chart cuff",
      "aino: remove band@aino.3",
      "aino: log",
    ],
    CommandResult { exit_code: 1, stdout, stderr },
  )
}
