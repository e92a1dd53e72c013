// Runs a knitting group's machines on a simulated network, and crashes them.
import random
import ./device { Device }
import ./edits { Action, Edit, EditId, are_grounded, includes, includes_all }
import ./history { reaches }
import ./ledger {
  Ledger, an_answer_can_follow, any_first_part_can_be_saved, complete_edits_are_grounded,
  new_edit_is_own_work, new_edit_keeps_it_sound, same_summary_means_same_edits,
  the_new_ones_can_follow,
}
import ./machine { Machine }
import ./network { Faults, Network, Packet, happens }
import ./requests { Request, grants }
import ./set_aside { is_set_aside, just_the_right_edits_are_set_aside, must_be_set_aside }

pub table Obstacle | message: Str {
  device_down      | "that device is down"
  total_loss       | "the devices can't settle while every message is lost"
}

pub type Group {
  pub readonly network: Network,
  pub readonly names: List<Text>,
  pub readonly crashes: Int = 0,
  machines: Map<Text, Machine>,
  rng: random.Rng,
  ledger: ProofOnly<Ledger> = proof_only(Ledger.new()),
}
  claim every name, _ in @machines { @names.has(name) }
  claim @ledger.is_sound()
  claim every name, machine in @machines { machine.is_saved(name) }

  // No disk has an edit without all that its maker held, and each edit is on its maker's disk.
  claim every _, machine in @machines { @ledger.is_complete(machine.disk.edits) }
  claim every name, machine in @machines { @ledger.is_own_work_kept(name, machine.disk.edits) }
  claim every packet: Packet {
    if @network.carries(packet) { @is_safe(packet) }
  }

  // No edit ever leaves a disk.
  claim every method {
    every name: Text { includes_all(@saved_by(name), (old self).saved_by(name)) }
  }

pub spec fn Group.saved_by(self, name: Str) -> [Edit] {
  if @machines.get(name) is some(machine) { machine.disk.edits } else { [] }
}

pub spec fn Group.is_running(self, name: Str) -> Bool {
  @machines.get(name) is some(machine) and machine.power is :running(_)
}

// The member's device is running, and on its chart the action does just what they asked.
pub spec fn Group.grants(self, name: Str, request: Request, action: Action) -> Bool {
  @machines.get(name) is some(machine)
    and machine.power is :running(running)
    and are_grounded(running.history.edits)
    and grants(running.chart(), request, action)
}

// However late the packet is, its sender has saved all that it announces, or its receiver has saved
// whatever else its edits depend on.
spec fn Group.is_safe(self, packet: Packet) -> Bool {
  match packet.message {
    :seen(seen) => @machines.get(packet.sender) is some(sender) and every id: EditId {
      if seen.has(id) { reaches(sender.disk.edits, id) }
    }
    :missing(changes) => @machines.get(packet.receiver) is some(receiver)
      and @ledger.can_follow(receiver.disk.edits, changes)
  }
}

pub fn Group.new(names: [Text], seed: Int) -> Group {
  machines = Map.of(names, name => (name, Machine(name)))
  Group {
    network: Network(random.stream(seed, 0)),
    names: machines.keys(),
    machines,
    rng: random.stream(seed, 1),
  }
}

pub fn Group.set_faults(edit self, faults: Faults) { @network.faults = faults }

pub fn Group.split(edit self, take islands: List<List<Text>>) { @network.split(islands) }

pub fn Group.device(self, name: Str) -> read Device {
  from self

  claim succeeds == @is_running(name)

  // A device shows all the edits on its disk, and no others.
  claim if succeeds {
    includes_all(result.history.edits, @saved_by(name))
      and includes_all(@saved_by(name), result.history.edits)
  }

  claim if succeeds { are_grounded(result.history.edits) }

  // It sets aside just what a detach missed, the detaches that lost and the unwitting work on their
  // copies.
  claim if succeeds {
    every change in result.history.edits {
      is_set_aside(result.chart().design, change)
        == must_be_set_aside(@ledger, result.history.edits, change)
    }
  }

  :running(running) = @machines[name].power else fail Obstacle.device_down
  proof complete_edits_are_grounded(@ledger, @saved_by(name), running.history.edits)
  spec held = running.history.edits
  prove every change in held {
    is_set_aside(running.chart().design, change) == must_be_set_aside(@ledger, held, change)
  } by {
    just_the_right_edits_are_set_aside(@ledger, held, change)
  }

  running
}

// The edit is on the disk before its maker or any other device sees it.
pub fn Group.make(edit self, name: Str, request: Request) -> Edit {
  claim if succeeds { (old self).grants(name, request, result.action) }

  // A member can go on working, whatever has happened to the network and the other devices.
  claim every action: Action {
    if (old self).grants(name, request, action) { succeeds }
  }

  claim if succeeds {
    includes(@saved_by(name), result)
  } else {
    identical(@saved_by(name), (old self).saved_by(name))
  }

  claim if succeeds {
    includes_all(@ledger.basis(result.id), (old self).saved_by(name))
      and includes_all((old self).saved_by(name), @ledger.basis(result.id))
  }

  edit machine = @machines[name]
  :running(running) = edit machine.power else fail Obstacle.device_down
  spec basis = running.history.edits
  proof complete_edits_are_grounded(@ledger, machine.disk.edits, basis)
  change = running.make(request)
  proof new_edit_keeps_it_sound(@ledger, basis, change)
  machine.disk.append([change])
  @ledger = proof_only(@ledger.with_edit(change, basis))

  // Without this step, the proof takes a long search.
  prove every device, owner in @machines { @ledger.is_own_work_kept(device, owner.disk.edits) } by {
    new_edit_is_own_work(
      old @ledger,
      change,
      basis,
      device,
      (old self).saved_by(device),
      owner.disk.edits,
    )
  }

  change
}

pub fn Group.crash(edit self, name: Str) {
  if @machines[name].power is :running(_) { @crashes += 1 }
  @machines[name].power = :off
}

pub fn Group.restart(edit self, name: Str) {
  claim @is_running(name)
  claim every packet: Packet {
    if (old self).is_safe(packet) { @is_safe(packet) }
  }

  @machines[name].start()
}

// Brings back a device that crashed by chance, without waiting for it.
pub fn Group.wake(edit self, name: Str) {
  if @machines[name].power is :rebooting(_) { @restart(name) }
}

pub fn Group.tick(edit self) {
  arrivals = @network.tick()
  for name in copy @names {
    // The packets that have left the network are as safe as they were in it.
    invariant every packet in arrivals { @is_safe(packet) }

    if @machines[name].power is :rebooting(until) and until <= @network.now { @restart(name) }
  }

  for packet in arrivals {
    // Delivering one leaves the rest safe.
    invariant every other in arrivals { @is_safe(other) }

    @deliver(packet)
  }

  for name in copy @names { @take_turn(name) }
}

fn Group.deliver(edit self, packet: Packet) {
  proved require @is_safe(packet)
  claim every other: Packet {
    if (old self).is_safe(other) { @is_safe(other) }
  }

  edit machine = @machines[packet.receiver]
  :running(running) = edit machine.power else return
  match running.receive(packet.message) {
    :nothing => {}
    :reply(message) => {
      prove @is_safe(Packet { sender: packet.receiver, receiver: packet.sender, message }) by {
        if packet.message is :seen(seen) and message is :missing(answer) {
          an_answer_can_follow(@ledger, @saved_by(packet.sender), seen, machine.disk.edits, answer)
        }
      }

      @network.send(Packet { sender: packet.receiver, receiver: packet.sender, message })
    }
    :save(changes) => {
      // Stated once, this keeps the proofs of both branches quick.
      prove @ledger.can_follow(machine.disk.edits, changes) by {
        if packet.message is :missing(sent) {
          the_new_ones_can_follow(@ledger, machine.disk.edits, sent, changes)
        }
      }

      if happens(edit @rng, @network.faults.crash) {
        // The power fails partway through the write.
        written = @rng.below(changes.size + 1)
        proof any_first_part_can_be_saved(@ledger, machine.disk.edits, changes, written)
        machine.disk.append(changes[..written])
        machine.reboot(@network.now, edit @rng)
        @crashes += 1
      } else {
        proof any_first_part_can_be_saved(@ledger, machine.disk.edits, changes, changes.size)
        machine.disk.append(changes)
      }
    }
  }
}

fn Group.take_turn(edit self, sender: Str) {
  :running(running) = @machines[sender].power else return
  message = running.announcement()
  for receiver in @names {
    if receiver != sender { @network.send(Packet { sender, receiver, message }) }
  }

  if happens(edit @rng, @network.faults.crash) {
    @machines[sender].reboot(@network.now, edit @rng)
    @crashes += 1
  }
}

// Devices that are on, and can reach each other, have saved the same edits.
spec fn Group.agrees(self) -> Bool {
  every a, first in @machines {
    every b, second in @machines {
      if first.power is not :off and second.power is not :off and @network.connects(a, b) {
        includes_all(first.disk.edits, second.disk.edits)
      }
    }
  }
}

fn Group.is_settled(self) -> Bool {
  claim if result { @agrees() }

  prove every _, a in @machines {
    every _, b in @machines {
      if a.disk.seen == b.disk.seen { includes_all(a.disk.edits, b.disk.edits) }
    }
  } by {
    same_summary_means_same_edits(@ledger, a.disk.edits, b.disk.edits)
  }

  on = @names.filter(name => @machines[name].power is not :off)
  on.all(
    a => on.all(
      b => not @network.connects(a, b) or @machines[a].disk.seen == @machines[b].disk.seen
    )
  )
}

// Runs until the devices that can reach each other have saved the same edits. Any that crashed by
// chance are then running again.
pub fn Group.settle(edit self) {
  claim if succeeds { @agrees() } else { (old @network).faults.loss == 100 }

  while not @is_settled() {
    if @network.faults.loss == 100 { fail Obstacle.total_loss }
    @tick()
  }

  for name in copy @names { @wake(name) }
}
