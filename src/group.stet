// Runs a knitting group's devices on a simulated network, with a disk for each, and crashes them.
import random
import ./device { Device }
import ./edits { Edit }
import ./history { Seen }
import ./network { Network, Packet, happens }
import ./requests { Request }

const max_reboot_ticks = 4

type Disk { edits: List<Edit> = [], seen: Seen = Seen() }

fn Disk.append(edit self, changes: [Edit]) {
  @edits.extend(changes)
  for change in changes { @seen.add(change.id) }
}

// A device that crashes by chance comes back by itself. One that's told to crash stays off.
type Power = running(Device) | rebooting(until: Int) | off

type Machine { power: Power, disk: Disk = Disk {} }

pub table Obstacle | message: Str {
  device_down      | "that device is down"
  total_loss       | "the devices can't settle while every message is lost"
}

pub type Group {
  pub network: Network,
  pub readonly names: List<Text>,
  pub readonly crashes: Int = 0,
  machines: Map<Text, Machine>,
  rng: random.Rng,
}

pub fn Group.new(names: [Text], seed: Int) -> Group {
  machines = Map.of(names, name => (name, Machine { power: :running(Device.start(name, [])) }))
  Group {
    network: Network(random.stream(seed, 0)),
    names: machines.keys(),
    machines,
    rng: random.stream(seed, 1),
  }
}

pub fn Group.device(self, name: Str) -> read Device {
  from self

  :running(running) = @machines[name].power else fail Obstacle.device_down
  running
}

// The edit is on the disk before its maker or any other device sees it.
pub fn Group.make(edit self, name: Str, request: Request) -> Edit {
  edit machine = @machines[name]
  :running(running) = edit machine.power else fail Obstacle.device_down
  change = running.make(request)
  machine.disk.append([change])
  change
}

pub fn Group.crash(edit self, name: Str) {
  if @machines[name].power is :running(_) { @crashes += 1 }
  @machines[name].power = :off
}

pub fn Group.restart(edit self, name: Str) {
  edit machine = @machines[name]
  machine.power = :running(Device.start(name, machine.disk.edits))
}

// Brings back a device that crashed by chance, without waiting for it.
pub fn Group.wake(edit self, name: Str) {
  if @machines[name].power is :rebooting(_) { @restart(name) }
}

fn Group.reboot(edit self, name: Str) {
  @crashes += 1
  @machines[name].power = :rebooting(@network.now + 1 + @rng.below(max_reboot_ticks))
}

pub fn Group.tick(edit self) {
  arrivals = @network.tick()
  for name in copy @names {
    if @machines[name].power is :rebooting(until) and until <= @network.now { @restart(name) }
  }

  for packet in arrivals { @deliver(packet) }
  for name in copy @names { @take_turn(name) }
}

fn Group.deliver(edit self, packet: Packet) {
  edit machine = @machines[packet.receiver]
  :running(running) = edit machine.power else return
  match running.receive(packet.message) {
    :nothing => {}
    :reply(message) =>
      @network.send(Packet { sender: packet.receiver, receiver: packet.sender, message })
    :save(changes) => if happens(edit @rng, @network.faults.crash) {
      // The power fails partway through the write.
      machine.disk.append(changes[..@rng.below(changes.size + 1)])
      @reboot(packet.receiver)
    } else {
      machine.disk.append(changes)
    }
  }
}

fn Group.take_turn(edit self, sender: Str) {
  :running(running) = @machines[sender].power else return
  message = running.announcement()
  for receiver in @names {
    if receiver != sender { @network.send(Packet { sender, receiver, message }) }
  }

  if happens(edit @rng, @network.faults.crash) { @reboot(sender) }
}

fn Group.is_settled(self) -> Bool {
  on = @names.filter(name => @machines[name].power is not :off)
  on.all(
    a => on.all(
      b => not @network.connects(a, b) or @machines[a].disk.seen == @machines[b].disk.seen
    )
  )
}

// Runs until the devices that can reach each other have saved the same edits. Any that crashed by
// chance are then running again.
pub fn Group.settle(edit self) {
  while not @is_settled() {
    if @network.faults.loss == 100 { fail Obstacle.total_loss }
    @tick()
  }

  for name in copy @names { @wake(name) }
}
