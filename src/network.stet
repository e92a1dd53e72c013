// A simulated network, which loses, repeats, delays and reorders messages, and can be split.
import random
import ./device { Message }

pub type Percent = Int where 0 <= it <= 100

pub const max_delay = 1000

pub type Delay = Int where 0 <= it <= max_delay

pub data Faults {
  loss: Percent = 0,
  repeat: Percent = 0,
  delay: Delay = 0,    // the most extra ticks that a message takes
  crash: Percent = 0,  // for each device, at every tick and every time that it saves what arrived
}

pub data Packet { sender: Text, receiver: Text, message: Message }

pub data Traffic { sent: Int = 0, lost: Int = 0, repeated: Int = 0 }

pub type Network {
  pub faults: Faults = Faults {},
  pub readonly now: Int = 0,
  pub readonly traffic: Traffic = Traffic {},
  rng: random.Rng,
  in_flight: Map<Int, List<Packet>> = Map(),  // by the tick at which they arrive
  islands: List<List<Text>> = [],
}

pub spec fn Network.carries(self, packet: Packet) -> Bool {
  any _, packets in @in_flight {
    any held in packets { identical(held, packet) }
  }
}

pub fn Network.new(rng: random.Rng) -> Network { Network { rng } }

pub fn happens(edit rng: random.Rng, chance: Percent) -> Bool { rng.below(100) < chance }

// Cuts each island off from all other devices. Those that are in no island can reach each other.
pub fn Network.split(edit self, take islands: List<List<Text>>) { @islands = islands }

pub fn Network.connects(self, a: Str, b: Str) -> Bool {
  // Nothing parts two devices but a split that names one of them without the other.
  claim result or any island in @islands { island.has(a) != island.has(b) }

  @islands.all(island => island.has(a) == island.has(b))
}

pub fn Network.send(edit self, take packet: Packet) {
  // Whatever else it does, the network never makes up a packet or changes one.
  claim every other: Packet {
    if @carries(other) { identical(other, old packet) or (old self).carries(other) }
  }

  @traffic.sent += 1
  if not @connects(packet.sender, packet.receiver) or happens(edit @rng, @faults.loss) {
    @traffic.lost += 1
    return
  }

  if happens(edit @rng, @faults.repeat) {
    @traffic.repeated += 1
    @schedule(packet)
  }

  @schedule(packet)
}

fn Network.schedule(edit self, take packet: Packet) {
  claim every other: Packet {
    if @carries(other) { identical(other, old packet) or (old self).carries(other) }
  }

  arrival = @now + 1 + @rng.below(@faults.delay + 1)
  @in_flight.get_or_insert(arrival, []).push(packet)
}

// Moves on by a tick, and returns the packets that arrive in it.
pub fn Network.tick(edit self) -> List<Packet> {
  claim every packet in result { (old self).carries(packet) }
  claim every packet: Packet {
    if @carries(packet) { (old self).carries(packet) }
  }

  @now += 1
  var arrivals = @in_flight.swap_remove(@now) else return []
  due = arrivals.size
  arrivals.retain(packet => @connects(packet.sender, packet.receiver))
  @traffic.lost += due - arrivals.size
  @rng.shuffle(edit arrivals)
  arrivals
}
