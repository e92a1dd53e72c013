import ./sample_edits { single }

fn Device.create(edit self, name: Str) -> Edit { @make(:create(name, single, Map())) }

test "a restarted device never uses an edit's id again" {
  var disk = Disk("aino")
  var aino = disk.start()
  disk.append([aino.create("star")])
  aino = disk.start()
  expect "{aino.create("dot").id}" == "aino.2"
}

test "an edit that wasn't saved is gone after a restart" {
  var disk = Disk("aino")
  var aino = disk.start()
  star = aino.create("star")
  disk.append([star])
  _ = aino.create("dot")
  expect disk.start().history.edits.value == [star]
}

test "each restart has all that was saved, oldest first, even what arrived late" {
  var aino = Device("aino"), eero = Device("eero"), disk = Disk("liisa")
  (star, dot, leaf) = (aino.create("star"), eero.create("dot"), eero.create("leaf"))
  disk.append([dot, leaf])
  expect disk.start().history.edits.value == [dot, leaf]
  disk.append([star])
  for _ in 0..2 {
    liisa = disk.start()
    expect liisa.name == "liisa" and liisa.seen == disk.seen
    expect liisa.history.edits.value == [star, dot, leaf]
  }
}
