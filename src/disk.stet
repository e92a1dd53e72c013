// A simulated disk, which holds all that a crash leaves of a device.
import ./device { Device }
import ./edits { Edit }
import ./history { Seen }

// A device may restart a million times between two writes. So its disk keeps it as it last started,
// and a restart only reads the edits that have been saved since.
pub type Disk {
  pub readonly edits: List<Edit> = [],
  pub readonly seen: Seen = Seen(),
  checkpoint: Device,
  checkpoint_size: Size = 0,
}
  claim @seen.sums_up(@edits)
  claim @checkpoint_size <= @edits.size and @checkpoint.has_loaded(@edits[..@checkpoint_size])

pub spec fn Disk.belongs_to(self, name: Str) -> Bool { @checkpoint.name == name }

pub fn Disk.new(name: Str) -> Disk {
  claim result.belongs_to(name) and result.edits.is_empty()

  Disk { checkpoint: Device(name) }
}

// Every device starts here, the first time and after each crash.
pub inline fn Disk.start(edit self) -> Device {
  // Nothing outlasts a crash but the edits that were saved.
  claim result.has_loaded(@edits) and identical(@edits, old @edits)
  claim @belongs_to(result.name) and (old self).belongs_to(result.name)

  @checkpoint.load(@edits[@checkpoint_size..])
  @checkpoint_size = @edits.size
  @checkpoint
}

pub fn Disk.append(edit self, changes: [Edit]) {
  claim identical(@edits, old @edits + changes)

  @edits.extend(changes)
  for change in changes { @seen.add(change.id) }
}
