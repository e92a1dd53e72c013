fn packet(sender: Str, receiver: Str) -> Packet {
  Packet { sender, receiver, message: :missing([]) }
}

// Sends 100 packets at once, and returns how many arrive in each of the next four ticks.
fn arrivals_under(faults: Faults) -> List<Int> {
  var network = Network(random.new(1))
  network.faults = faults
  for _ in 0..100 { network.send(packet("aino", "eero")) }
  List.filled_by(4, _ => network.tick().size)
}

test arrivals_under {
  Faults {}              => [100, 0, 0, 0]
  Faults { loss: 100 }   => [0, 0, 0, 0]
  Faults { repeat: 100 } => [200, 0, 0, 0]
}

test "a delay spreads packets over that many more ticks" {
  counts = arrivals_under(Faults { delay: 2 })
  expect counts.sum() == 100
  expect counts.map(count => count > 0) == [true, true, true, false]
}

test "a split stops what's on its way, and what's sent while it lasts" {
  var network = Network(random.new(1))
  network.send(packet("aino", "eero"))
  network.split([["aino"]])
  network.send(packet("eero", "liisa"))
  expect network.tick() == [packet("eero", "liisa")]
  network.send(packet("eero", "aino"))
  network.split([])
  expect network.tick().is_empty()
  expect network.traffic == Traffic { sent: 3, lost: 2 }
}

test "each island is cut off from the others, and from the rest" {
  var network = Network(random.new(1))
  network.split([["aino"], ["eero", "liisa"]])
  names: List<Text> = ["aino", "eero", "liisa", "matti", "onni"]
  expect names.map(a => names.filter(b => network.connects(a, b)).join(" "))
    == ["aino", "eero liisa", "eero liisa", "matti onni", "matti onni"]
}

test "packets that arrive in one tick come in any order" {
  var firsts = Set<Text>()
  for seed in 0..20 {
    var network = Network(random.new(seed))
    network.send(packet("aino", "liisa"))
    network.send(packet("eero", "liisa"))
    firsts.add(network.tick()[0].sender)
  }

  expect firsts.size == 2
}
