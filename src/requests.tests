import ./edits { Edit }
import ./history { History }

fn cell(row: Int, column: Int) -> Cell { Cell { row, column } }

fn place(motif: Str, parent: Str, name: Str, row: Coordinate = 1) -> Request {
  :place(Placing { name, motif, parent, row, column: 1 })
}

const small = Extent { rows: 2, columns: 2 }

// A yoke with two stars that overlap in row 2.
fn yoke() -> History {
  requests: List<Request> = [
    :create("star", small, Map()),
    :create("yoke", Extent { rows: 2, columns: 4 }, Map()),
    place("star", "yoke", "low"),
    place("star", "yoke", "high", row: 2),
  ]
  var history = History()
  for request in requests {
    action = action_for(Chart.of(history), request)
    _ = history.add(Edit { id: history.next_id("aino"), action })
  }

  history
}

fn answer(request: Request, history: History = yoke()) -> Text {
  _ = action_for(Chart.of(history), request) catch refusal { return refusal.message() }
  "accepted"
}

test answer {
  :create("star", small, Map())      => "the name star is taken"
  :set("moon", cell(1, 1), 'x')      => "there's no motif called moon on this device"
  :set("star", cell(3, 1), 'x')      => "3,1 is outside star"
  :set("yoke", cell(1, 2), 'x')      => "1,2 is covered by low, so override it there"
  :set("yoke", cell(1, 3), 'x')      => "accepted"
  place("star", "yoke", "low")       => "the name low is taken"
  place("star", "yoke", "new", 3)    => "none of the placement would be on the chart"
  place("star", "star", "new")       => "that would put star inside itself"
  place("yoke", "star", "new")       => "that would put star inside itself"
  :override("low", cell(1, 1), 'x')  => "accepted"
  :override("low", cell(1, 3), 'x')  => "1,3 is outside low"
  :override("low", cell(2, 1), 'x')  => "2,1 is covered by high, so override it there"
  :override("high", cell(3, 1), 'x') => "3,1 is outside yoke"
  :clear("low", cell(1, 1))          => "that placement has no override at 1,1"
  :detach("low", "star")             => "the name star is taken"
  :remove("mid")                     => "there's no placement called mid on this device"
}

test "two motifs that were given one name go by their full names" {
  var history = yoke()
  _ = history.add(Edit { id: history.next_id("eero"), action: :create("star", small, Map()) })
  expect answer(:set("star", cell(1, 1), 'x'), history)
    == "that name is shared, so write star@aino.1 or star@eero.5"
  expect answer(:set("star@eero.5", cell(1, 1), 'x'), history) == "accepted"
}
