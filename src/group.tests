import ./network { Faults }
import ./requests { Target }
import ./sample_edits { single }

// Each of three members has made a motif, and nothing has been sent yet.
fn trio(seed: Int = 1) -> Group {
  var group = Group(["aino", "eero", "liisa"], seed)
  for name in copy group.names { _ = group.make(name, :create(name, single, Map())) }

  group
}

fn Group.holdings(self) -> List<Int> { @names.map(name => @device(name).history.edits.size) }

test "edits reach everyone, however bad the network" (seed: Int) {
  var group = trio(seed)
  group.network.faults = Faults { loss: 70, repeat: 50, delay: 9, crash: each(30, 100) }
  group.settle()
  expect group.holdings() == [3, 3, 3]
}

test "each side of a split settles by itself" {
  var group = trio()
  group.network.split([["aino"]])
  group.settle()
  expect group.holdings() == [1, 2, 2]
  group.network.split([])
  group.settle()
  expect group.holdings() == [3, 3, 3]
}

test "an edit that nobody else has seen survives its device's crash" {
  var group = trio()
  group.crash("aino")
  group.settle()
  expect group.device("aino") fails Obstacle.device_down
  expect group.make("aino", :remove(Target {
    word: "star",
    placement: "star",
  })) fails Obstacle.device_down

  group.restart("aino")
  expect group.holdings() == [1, 2, 2]
  group.settle()
  expect group.holdings() == [3, 3, 3]
}

test "settling gives up if nothing can get through" {
  var group = trio()
  group.network.faults.loss = 100
  expect group.settle() fails Obstacle.total_loss
}

test "settling goes on while anything at all can get through" {
  var group = trio()
  group.set_faults(Faults { loss: 99 })
  group.settle()
  expect group.holdings() == [3, 3, 3]
}

test "a member can go on working while nothing gets through" {
  var group = trio()
  group.set_faults(Faults { loss: 100 })
  _ = group.make("aino", :create("star", single, Map()))
  expect group.holdings() == [2, 1, 1]
}

test "a device that crashes by chance is down, and is back within four ticks" (seed: Int) {
  var group = trio(seed)
  group.set_faults(Faults { crash: 100 })
  group.tick()
  expect group.crashes == 3
  for name in group.names { expect group.device(name) fails Obstacle.device_down }
  group.set_faults(Faults {})
  for _ in 0..4 { group.tick() }
  for name in group.names { expect group.device(name) succeeds }
}

test "a device that's told to crash stays off, and is counted once" {
  var group = trio()
  group.crash("aino")
  group.crash("aino")
  for _ in 0..10 { group.tick() }
  group.wake("aino")
  expect group.device("aino") fails Obstacle.device_down
  expect group.crashes == 1
}

test "a crash can cut a write short at any point, and the rest comes later" {
  var counts = Set<Int>()
  for seed in 0..40 {
    var group = Group(["aino", "eero"], seed)
    made = ["a", "b", "c"].map(name => group.make("aino", :create(name, single, Map())))

    group.set_faults(Faults { crash: 100 })
    group.deliver(Packet { sender: "aino", receiver: "eero", message: :missing(made) })
    expect group.crashes == 1
    expect group.device("eero") fails Obstacle.device_down
    group.wake("eero")
    saved = copy group.device("eero").history.edits.value
    expect saved == made[..saved.size]
    counts.add(saved.size)
    group.settle()
    expect group.device("eero").history.edits.value == made
  }

  expect counts == Set.of([0, 1, 2, 3])
}
