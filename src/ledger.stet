// A record of every edit that was ever made, and of what its maker held. No device has it. It's
// only there for the proof that a group's edits arrive after those that they depend on.
import ./edits {
  Edit, EditId, are_grounded, is_grounded, includes, includes_all, is_oldest_first, reports_holding,
  stays_grounded,
}
import ./history { Seen, reaches }
import ./set_aside { changes_losing_copy }

pub spec data Entry { change: Edit, basis: List<Edit> }
pub spec data Ledger { entries: SpecMap<EditId, Entry> }

pub spec fn Ledger.new() -> Ledger { Ledger { entries: SpecMap<EditId, Entry>() } }

pub spec fn Ledger.with_edit(self, change: Edit, basis: [Edit]) -> Ledger {
  Ledger { entries: @entries.with_entry(change.id, Entry { change, basis }) }
}

pub spec fn Ledger.has(self, change: Edit) -> Bool {
  @entries.get(change.id) is some(entry) and identical(entry.change, change)
}

// Returns the edits that an edit's maker held, oldest first.
pub spec fn Ledger.basis(self, id: EditId) -> [Edit] {
  if @entries.get(id) is some(entry) { entry.basis } else { [] }
}

// An edit is later than all that it depends on, and depends on all of its device's earlier ones.
pub spec fn Ledger.is_sound(self) -> Bool {
  every id, entry in @entries {
    entry.change.id == id
      and is_grounded(entry.change, entry.basis)
      and reports_holding(entry.change, entry.basis)
      and entry.change.knew_copy_had_lost == changes_losing_copy(entry.basis, entry.change)
      and is_oldest_first(entry.basis)
      and @is_complete(entry.basis)
      and (every held in entry.basis { held.id < id })
      and every other_id, other in @entries {
        if other_id.device == id.device and other_id < id { includes(entry.basis, other.change) }
      }
  }
}

// These edits were really made, and come with all that they depend on.
pub spec fn Ledger.is_complete(self, edits: [Edit]) -> Bool {
  every change in edits { @has(change) and includes_all(edits, @basis(change.id)) }
}

// These edits include every one that the device has made.
pub spec fn Ledger.is_own_work_kept(self, device: Str, edits: [Edit]) -> Bool {
  every id, entry in @entries {
    if id.device == device { includes(edits, entry.change) }
  }
}

// These edits were really made, and each depends only on others among them, or on `held`.
pub spec fn Ledger.can_follow(self, held: [Edit], changes: [Edit]) -> Bool {
  is_oldest_first(changes) and every change in changes {
    @has(change)
      and every needed in @basis(change.id) { includes(held, needed) or includes(changes, needed) }
  }
}

// This is why one time for each device is enough to say which edits are held.
pub proof fn no_edit_is_skipped(ledger: Ledger, edits: [Edit], change: Edit) {
  require ledger.is_sound(), ledger.is_complete(edits), ledger.has(change)
  claim reaches(edits, change.id) == includes(edits, change)
}

pub proof fn same_summary_means_same_edits(ledger: Ledger, a: [Edit], b: [Edit]) {
  require ledger.is_sound(), ledger.is_complete(a), ledger.is_complete(b)
  require every id: EditId { reaches(a, id) == reaches(b, id) }
  claim includes_all(a, b)
}

// An answer to an old announcement brings all that its receiver could still need.
pub proof fn an_answer_can_follow(
  ledger: Ledger,
  held: [Edit],
  seen: Seen,
  known: [Edit],
  answer: [Edit],
) {
  require ledger.is_sound(), ledger.is_complete(held), ledger.is_complete(known)
  require every id: EditId {
    if seen.has(id) { reaches(held, id) }
  }

  require is_oldest_first(answer), includes_all(known, answer)
  require every change in known { seen.has(change.id) or includes(answer, change) }
  claim ledger.can_follow(held, answer)

  // Whatever the answer leaves out was announced, and so is held.
  prove every change in known { includes(held, change) or includes(answer, change) } by {
    // An announced time stands for all of that device's edits up to it.
    no_edit_is_skipped(ledger, held, change)
  }
}

// A device drops an edit if it knows the id, and then it's the same edit.
pub proof fn the_new_ones_can_follow(ledger: Ledger, held: [Edit], sent: [Edit], fresh: [Edit]) {
  require ledger.is_complete(held), ledger.can_follow(held, sent)
  require is_oldest_first(fresh), includes_all(sent, fresh)
  require every change in sent {
    (any other in held { other.id == change.id }) or any other in fresh { other.id == change.id }
  }

  claim ledger.can_follow(held, fresh)

  // The ledger has one edit for each id.
  prove every change in sent { includes(held, change) or includes(fresh, change) }
}

// A write that's cut short leaves no edit without one that it depends on.
pub proof fn any_first_part_can_be_saved(
  ledger: Ledger,
  held: [Edit],
  changes: [Edit],
  count: Int,
) {
  require ledger.is_sound(), ledger.is_complete(held), ledger.can_follow(held, changes)
  require 0 <= count <= changes.size
  claim ledger.is_complete(held + changes[..count])
}

// A device that holds all of its own edits never uses an id twice.
pub proof fn new_edit_keeps_it_sound(ledger: Ledger, held: [Edit], change: Edit) {
  require is_grounded(change, held), reports_holding(change, held), ledger.is_complete(held)
  require ledger.is_sound(), every earlier in held { earlier.id < change.id }
  require ledger.is_own_work_kept(change.id.device, held)
  require is_oldest_first(held), change.knew_copy_had_lost == changes_losing_copy(held, change)
  claim not ledger.entries.has(change.id) and ledger.with_edit(change, held).is_sound()
}

// Only its maker has to save a new edit.
pub proof fn new_edit_is_own_work(
  ledger: Ledger,
  change: Edit,
  basis: [Edit],
  device: Str,
  before: [Edit],
  after: [Edit],
) {
  require ledger.is_own_work_kept(device, before), includes_all(after, before)
  require device != change.id.device or includes(after, change)
  claim ledger.with_edit(change, basis).is_own_work_kept(device, after)
}

// No edit on a device names something that the device doesn't have.
pub proof fn complete_edits_are_grounded(ledger: Ledger, saved: [Edit], held: [Edit]) {
  require ledger.is_sound(), ledger.is_complete(saved)
  require includes_all(saved, held), includes_all(held, saved)
  claim are_grounded(held)

  prove every change in held { is_grounded(change, held) } by {
    stays_grounded(change, ledger.basis(change.id), held)
  }
}
