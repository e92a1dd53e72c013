import ./edits { new_edit }
import ./history { History }

fn cell(row: Int, column: Int) -> Cell { Cell { row, column } }

fn place(motif: Str, parent: Str, name: Str, row: Coordinate = 1) -> Request {
  :place(Placing { name, motif, parent, row, column: 1 })
}

fn whole(word: Str) -> Target { Target { word, placement: word } }

const small = Extent { rows: 2, columns: 2 }

// A yoke with two stars that overlap in row 2.
fn yoke() -> History {
  requests: List<Request> = [
    :create("star", small, Map()),
    :create("yoke", Extent { rows: 2, columns: 4 }, Map()),
    place("star", "yoke", "low"),
    place("star", "yoke", "high", row: 2),
  ]
  var history = History()
  for request in requests { history.make(request) }
  history
}

fn History.make(edit self, request: Request) {
  action = action_for(Chart.of(self), Seen(), request)
  _ = @add(new_edit(@next_id("aino"), action))
}

fn answer(request: Request, history: History = yoke()) -> Text {
  _ = action_for(Chart.of(history), Seen(), request) catch refusal { return refusal.message() }
  "accepted"
}

test answer {
  :create("star", small, Map())      => "the name star is taken"
  :set("moon", cell(1, 1), 'x')      => "there's no motif called moon on this device"
  :set("star", cell(3, 1), 'x')      => "3,1 is outside star"
  :set("yoke", cell(1, 2), 'x')      => "1,2 is covered by low, so override it there"
  :set("yoke", cell(1, 3), 'x')      => "accepted"
  place("star", "yoke", "low")       => "the name low is taken"
  place("star", "yoke", "new", 3)    => "none of the placement would be on the chart"
  place("star", "star", "new")       => "that would put star inside itself"
  place("yoke", "star", "new")       => "that would put star inside itself"
  :override("low", cell(1, 1), 'x')  => "accepted"
  :override("low", cell(1, 3), 'x')  => "1,3 is outside low"
  :override("low", cell(2, 1), 'x')  => "2,1 is covered by high, so override it there"
  :override("high", cell(3, 1), 'x') => "3,1 is outside yoke"
  :clear("low", cell(1, 1))          => "that placement has no override at 1,1"
  :detach(whole("low"), "star")      => "the name star is taken"
  :remove(whole("mid"))              => "there's no placement called mid on this device"
  :recolour('x', 'o', "low")         => "there's no motif called low on this device"
  :recolour('x', 'o', "star")        => "accepted"
}

test "two motifs that were given one name go by their full names" {
  var history = yoke()
  _ = history.add(new_edit(history.next_id("eero"), :create("star", small, Map())))
  expect answer(:set("star", cell(1, 1), 'x'), history)
    == "that name is shared, so write star@aino.1 or star@eero.5"
  expect answer(:set("star@eero.5", cell(1, 1), 'x'), history) == "accepted"
  expect answer(:set("star@eero.5", cell(3, 1), 'x'), history) == "3,1 is outside star@eero.5"
}

test "two placements that were given one name go by their full names" {
  var history = yoke()
  _ = history.add(new_edit(history.next_id("eero"), history.edits[2].action))
  expect answer(:remove(whole("low")), history)
    == "that name is shared, so write low@aino.3 or low@eero.5"
  history.make(:remove(whole("low@aino.3")))
  expect answer(:remove(whole("low@aino.3")), history)
    == "there's no placement called low@aino.3 on this device"
  expect answer(:override("low", cell(1, 1), 'x'), history) == "accepted"
}

test "a removed placement gives up its name" {
  var history = yoke()
  history.make(:remove(whole("low")))
  expect answer(place("star", "yoke", "low"), history) == "accepted"
}

test "a placement that shows a copy can be detached" {
  var history = yoke()
  history.make(:detach(whole("low"), "mine"))
  history.make(place("mine", "yoke", "again"))
  expect answer(:detach(whole(each("low", "again")), "yours"), history) == "accepted"
}

fn band(across: Series, column: Coordinate = 1) -> Request {
  :place(Placing { name: "band", motif: "star", parent: "yoke", row: 1, column, across })
}

test "a repeated placement has to touch the chart, and spans at most a million stitches" {
  expect answer(band(Series { count: 2, gap: 3 }, column: -1)) == "accepted"
  expect answer(band(Series { count: 2, gap: 4 }, column: -1))
    == "none of the placement would be on the chart"
  expect answer(band(Series { count: 2, gap: 499_996 })) == "accepted"
  expect answer(band(Series { count: 2, gap: 499_997 }))
    == "a placement can span at most 1000000 stitches, gaps included"
}

// The band's repeats begin at columns 1, 4 and 7, so the last is beyond the edge.
fn answer_with_band(request: Request) -> Text {
  var history = yoke()
  history.make(band(Series { count: 3, gap: 1 }))
  history.make(:override("band", cell(1, 4), 'x'))
  answer(request, history)
}

test answer_with_band {
  :override("band", cell(1, 3), 'x') => "band has no repeat at 1,3"
  :override("band", cell(1, 7), 'x') => "1,7 is outside yoke"
  :clear("band", cell(1, 1))         => "that placement has no override at 1,1"
  :clear("band", cell(1, 3))         => "band has no repeat at 1,3"
  :clear("band", cell(1, 4))         => "accepted"
  :clear("band[1,2]", cell(1, 4))    => "there's no placement called band[1,2] on this device"
  :set("yoke", cell(1, 3), 'x')      => "accepted"
  :set("yoke", cell(1, 4), 'x')      => "1,4 is covered by band, so override it there"
}
