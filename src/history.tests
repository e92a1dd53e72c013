import ./edits { new_edit }
import ./sample_edits { single }

type Member = aino | eero
type Time = Int where 1 <= it <= 4

fn made(device: Str, time: Int) -> Edit {
  new_edit(EditId { time, device }, :create("dot", single, Map()))
}

fn history_of(arrivals: [(Member, Time)]) -> History {
  var history = History()
  for (member, time) in arrivals { _ = history.add(made(member.name, time)) }
  history
}

fn ids(changes: [Edit]) -> Text { changes.map(change => "{change.id}").join(" ") }

test "edits are ordered by time and then by device, and a repeat is dropped" {
  history = history_of([(:eero, 2), (:aino, 3), (:aino, 2), (:eero, 2), (:eero, 1)])
  expect ids(history.edits) == "eero.1 aino.2 eero.2 aino.3"
  expect "{history.next_id("liisa")}" == "liisa.4"
  expect history.find(made("eero", 2).id) == made("eero", 2)
  expect history.find(made("aino", 1).id) is none
}

test "the order of arrival makes no difference" (arrivals: List<(Member, Time)>) {
  expect history_of(arrivals) == history_of(arrivals.reversed())
}

test "another device is sent just what it lacks" {
  history = history_of([(:eero, 1), (:aino, 2), (:eero, 2), (:aino, 3)])
  var seen = Seen()
  expect history.missing_from(seen) == history.edits.value
  seen.add(made("eero", 2).id)
  seen.add(made("eero", 1).id)
  expect ids(history.missing_from(seen)) == "aino.2 aino.3"
}
