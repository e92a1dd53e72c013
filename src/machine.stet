// What a device runs on: a disk, and power that may fail.
import random
import ./device { Device }
import ./disk { Disk }
import ./edits { includes_all }

const max_reboot_ticks = 4

// A device that crashes by chance comes back by itself. One that's told to crash stays off.
pub type Power = running(Device) | rebooting(until: Int) | off

pub data Machine { power: Power, disk: Disk }

// A device that's running holds just what its disk does.
pub spec fn Machine.is_saved(self, name: Str) -> Bool {
  @disk.belongs_to(name)
    and if @power is :running(running) {
      running.name == name
        and includes_all(@disk.edits, running.history.edits)
        and includes_all(running.history.edits, @disk.edits)
    }
}

pub fn Machine.new(name: Str) -> Machine {
  var machine = Machine { power: :off, disk: Disk(name) }
  machine.start()
  machine
}

pub inline fn Machine.start(edit self) { @power = :running(@disk.start()) }

pub fn Machine.reboot(edit self, now: Int, edit rng: random.Rng) {
  @power = :rebooting(now + 1 + rng.below(max_reboot_ticks))
}
