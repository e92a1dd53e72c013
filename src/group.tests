import ./grid { Extent }
import ./network { Faults }

// Each of three members has made a motif, and nothing has been sent yet.
fn trio(seed: Int = 1) -> Group {
  var group = Group(["aino", "eero", "liisa"], seed)
  for name in copy group.names {
    _ = group.make(name, :create(name, Extent { rows: 1, columns: 1 }, Map()))
  }

  group
}

fn Group.holdings(self) -> List<Int> { @names.map(name => @device(name).history.edits.size) }

test "edits reach everyone, however bad the network" (seed: Int) {
  var group = trio(seed)
  group.network.faults = Faults { loss: 70, repeat: 50, delay: 9, crash: each(30, 100) }
  group.settle()
  expect group.holdings() == [3, 3, 3]
}

test "each side of a split settles by itself" {
  var group = trio()
  group.network.split([["aino"]])
  group.settle()
  expect group.holdings() == [1, 2, 2]
  group.network.split([])
  group.settle()
  expect group.holdings() == [3, 3, 3]
}

test "an edit that nobody else has seen survives its device's crash" {
  var group = trio()
  group.crash("aino")
  group.settle()
  expect group.device("aino") fails Obstacle.device_down
  expect group.make("aino", :remove("star")) fails Obstacle.device_down
  group.restart("aino")
  expect group.holdings() == [1, 2, 2]
  group.settle()
  expect group.holdings() == [3, 3, 3]
}

test "settling gives up if nothing can get through" {
  var group = trio()
  group.network.faults.loss = 100
  expect group.settle() fails Obstacle.total_loss
}
