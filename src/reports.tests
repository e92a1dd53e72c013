import ./script

// Carries out these lines on one device, and returns what its queries print.
fn printed(lines: Str) -> Text {
  source = "devices aino\n" + lines.lines().map(line => "aino: {line}\n").join("")
  var aino = Device("aino"), text = ""
  for line in script.parse(source).lines {
    if line.command is :request(_, request) { _ = aino.make(request) }
    if line.command is :query(_, query) { text.add(answer(aino, query)) }
  }

  text.trim_end()
}

const cuff = """
  motif leaf xx. x..
  blank cuff 3x11
  place leaf in cuff at 1,1 as right
  place leaf in cuff at 1,5 as middle flipped
  place leaf in cuff at 2,9 as left mirrored
  set leaf 1,1 o
  override right 2,2 v
  detach left as sprig
  """

test "a chart is numbered from its bottom right corner" {
  expect printed("{cuff}\nchart cuff") == """
    . x x . . . . . . . . | 3
    o . x . x . o . x v . | 2
    . . . . x x . . x . o | 1
    ----------------------+
    1 1
    1 0 9 8 7 6 5 4 3 2 1
    """
}

test "a trace leads to a motif's creation, a stitch edit, an override or a copy" {
  expect printed("{cuff}\ntrace cuff 3,1\ntrace cuff 2,5\ntrace cuff 2,2\ntrace cuff 2,11") == """
    cuff 3,1 is .
      supplied by aino.2: blank cuff 3x11
    cuff 2,5 is o
      middle shows leaf 1,1
      supplied by aino.6: set leaf 1,1 o
    cuff 2,2 is v
      right overrides it
      supplied by aino.7: override right 2,2 v
    cuff 2,11 is o
      left shows sprig 1,3
      copied by aino.8: detach left as sprig
      supplied by aino.6: set leaf 1,1 o
    """
}

const sleeve = """
  {cuff}
  blank sleeve 3x12
  place cuff in sleeve at 1,2 as edge mirrored
  """

test "a trace goes from the outside in, and names the placement that holds an override" {
  expect printed("{sleeve}\ntrace sleeve 2,8\ntrace sleeve 2,11") == """
    sleeve 2,8 is o
      edge shows cuff 2,5
      middle shows leaf 1,1
      supplied by aino.6: set leaf 1,1 o
    sleeve 2,11 is v
      edge shows cuff 2,2
      right overrides it
      supplied by aino.7: override right 2,2 v
    """
}

test "a stitch that was set on a copy wasn't copied" {
  expect printed("{cuff}\nset sprig 1,3 s\ntrace cuff 2,11") == """
    cuff 2,11 is s
      left shows sprig 1,3
      supplied by aino.9: set sprig 1,3 s
    """
}

test "the status lists motifs, and the placements that haven't been removed" {
  expect printed("{cuff}\nremove right\nstatus") == """
    motif     leaf    2x3
    motif     cuff    3x11
    copy      sprig   2x3
    linked    middle  leaf in cuff at 1,5 flipped
    detached  left    sprig in cuff at 2,9
    """
}

test "a new placement of a copy is linked to it" {
  expect printed("{cuff}\nplace sprig in cuff at 1,3 as again\nstatus").ends_with("""
    detached  left    sprig in cuff at 2,9
    linked    again   sprig in cuff at 1,3
    """)
}

test "the log has every edit, in the words of a script" {
  lines = "{cuff}\nclear right 2,2\nremove right"
  logged = printed("{lines}\nlog")
  expect logged.lines()[0] == "aino.1: motif leaf 2x3"
  for i in 1..10 {
    expect logged.lines()[i] == "aino.{i + 1}: {lines.lines()[i]}"
  }
}
