import server/scenarios { CommandResult }
import ./group { Group }
import ./playing { ask, check, play }

const cuff = """
  devices aino
  aino: motif leaf xx. x..
  aino: blank cuff 3x11
  aino: place leaf in cuff at 1,1 as right
  aino: place leaf in cuff at 1,5 as middle flipped
  aino: place leaf in cuff at 2,9 as left mirrored
  aino: set leaf 1,1 o
  aino: override right 2,2 v
  aino: detach left as sprig
  """

test "a chart is numbered from its bottom right corner" {
  expect ask(play(cuff), "chart cuff") == """
    . x x . . . . . . . . | 3
    o . x . x . o . x v . | 2
    . . . . x x . . x . o | 1
    ----------------------+
    1 1
    1 0 9 8 7 6 5 4 3 2 1
    """
}

test "mirroring moves stitches and doesn't turn them, at any depth" with scenarios {
  input = """
    devices aino
    aino: motif leaf a/ cd
    aino: blank band 2x5
    aino: place leaf in band at 1,1 as plain
    aino: place leaf in band at 1,4 as turned mirrored flipped
    aino: blank yoke 2x11
    aino: place band in yoke at 1,1 as right
    aino: place band in yoke at 1,7 as left mirrored
    aino: override left 1,11 O
    aino: override plain 1,1 i
    aino: set leaf 1,1 z
    """
  stdout = """
    aino: chart yoke
        / a . c z . z c . a / | 2
        O c . a / . / a . c i | 1
        ----------------------+
        1 1
        1 0 9 8 7 6 5 4 3 2 1
    aino: trace yoke 2,7
        yoke 2,7 is z
          left shows band 2,5
          turned shows leaf 1,1
          supplied by aino.10: set leaf 1,1 z
    aino: trace yoke 1,11
        yoke 1,11 is O
          left overrides it
          supplied by aino.8: override left 1,11 O

    """
  check(
    input,
    ["aino: chart yoke", "aino: trace yoke 2,7", "aino: trace yoke 1,11"],
    CommandResult { stdout },
  )
}

fn traces(group: Group, motif: Str, cells: [Str]) -> Text {
  cells.map(cell => ask(group, "trace {motif} {cell}")).join("\n")
}

test "a trace leads to a motif's creation, a stitch edit, an override or a copy" {
  expect traces(play(cuff), "cuff", ["3,1", "2,5", "2,2", "2,11"]) == """
    cuff 3,1 is .
      supplied by aino.2: blank cuff 3x11
    cuff 2,5 is o
      middle shows leaf 1,1
      supplied by aino.6: set leaf 1,1 o
    cuff 2,2 is v
      right overrides it
      supplied by aino.7: override right 2,2 v
    cuff 2,11 is o
      left shows sprig 1,3
      copied by aino.8: detach left as sprig
      supplied by aino.6: set leaf 1,1 o
    """
}

const sleeve = """
  {cuff}
  aino: blank sleeve 3x12
  aino: place cuff in sleeve at 1,2 as edge mirrored
  """

test "a trace goes from the outside in, and names the placement that holds an override" {
  expect traces(play(sleeve), "sleeve", ["2,8", "2,11"]) == """
    sleeve 2,8 is o
      edge shows cuff 2,5
      middle shows leaf 1,1
      supplied by aino.6: set leaf 1,1 o
    sleeve 2,11 is v
      edge shows cuff 2,2
      right overrides it
      supplied by aino.7: override right 2,2 v
    """
}

test "a stitch that was set on a copy wasn't copied" {
  expect ask(play("{cuff}\naino: set sprig 1,3 s"), "trace cuff 2,11") == """
    cuff 2,11 is s
      left shows sprig 1,3
      supplied by aino.9: set sprig 1,3 s
    """
}

test "the status lists motifs, and the placements that haven't been removed" {
  expect ask(play("{cuff}\naino: remove right"), "status") == """
    motif     leaf    2x3
    motif     cuff    3x11
    copy      sprig   2x3
    linked    middle  leaf in cuff at 1,5 flipped
    detached  left    sprig in cuff at 2,9
    """
}

test "a new placement of a copy is linked to it" {
  group = play("{cuff}\naino: place sprig in cuff at 1,3 as again")
  expect ask(group, "status").ends_with("""
    detached  left    sprig in cuff at 2,9
    linked    again   sprig in cuff at 1,3
    """)
}

test "the log has every edit, in the words of a script" {
  source = "{cuff}\naino: clear right 2,2\naino: remove right"
  requests = source.lines().filter_map(line => line.strip_prefix("aino: "))
  logged = ask(play(source), "log")
  expect logged.lines()[0] == "aino.1: motif leaf 2x3"
  for i in 1..10 { expect logged.lines()[i] == "aino.{i + 1}: {requests[i]}" }
}
