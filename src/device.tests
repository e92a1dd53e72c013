import ./grid { Cell }
import ./sample_edits { single }

fn create(name: Str) -> Request { :create(name, single, Map()) }
fn set(name: Str) -> Request { :set(name, Cell { row: 1, column: 1 }, 'x') }

fn Device.answer(edit self, asker: Device) -> Message {
  :reply(message) = @receive(asker.announcement()) else panic("expected a reply")
  message
}

test "an answer brings what's missing, and a repeat of it does nothing" {
  var aino = Device("aino"), eero = Device("eero")
  star = aino.make(create("star"))
  answer = aino.answer(eero)
  expect eero.receive(answer) == :save([star])
  expect eero.receive(answer) == :nothing
  expect aino.receive(eero.announcement()) == :nothing
}

test "an edit travels with those that it depends on, whoever made them" {
  var aino = Device("aino"), liisa = Device("liisa")
  star = aino.make(create("star"))
  late = aino.answer(liisa)
  var eero = Device("eero")
  expect eero.receive(aino.answer(eero)) == :save([star])
  stitch = eero.make(set("star"))
  expect liisa.receive(eero.answer(liisa)) == :save([star, stitch])
  expect liisa.receive(late) == :nothing
}
