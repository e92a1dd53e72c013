// The edits that one device holds, in the order that all devices agree on.
import ./edits { Edit, EditId, includes, includes_all, is_oldest_first }

// Copies of a history share its list until one of them changes, so that a device restarts quickly.
pub type History { pub readonly edits: Frozen<List<Edit>> = Frozen.of(List<Edit>()) }
  claim @edits.strictly_sorted((a, b) => a.id < b.id)

pub fn History.new() -> History {
  claim result.edits.is_empty()

  History {}
}

pub spec fn History.holds(self, change: Edit) -> Bool { includes(@edits, change) }

// Returns where the edit with this id is, or where it belongs.
fn History.position(self, id: EditId) -> Int {
  claim 0 <= result <= @edits.size
  claim every i in 0..@edits.size { (@edits[i].id < id) == (i < result) }

  @edits.partition_point(held => held.id < id)
}

pub fn History.find(self, id: EditId) -> read Edit? {
  claim (result is none) == every held in @edits { held.id != id }
  claim if result is some(found) { found.id == id and @holds(found) }

  held = try @edits.get(@position(id))
  if held.id == id { held } else { none }
}

// Returns false, and changes nothing, if the edit has arrived before.
pub fn History.add(edit self, change: Edit) -> Bool {
  claim result == every held in old @edits { held.id != change.id }
  claim if result { @holds(change) } else { identical(self, old self) }

  // No edit is lost, and none is made up.
  claim every held in old @edits { @holds(held) }
  claim every held in @edits { identical(held, change) or (old self).holds(held) }

  at = @position(change.id)
  if at < @edits.size and @edits[at].id == change.id { return false }
  @edits.edit_value(held => held.insert(at, change))
  true
}

pub fn History.next_id(self, device: Str) -> EditId {
  // A new edit comes after all that its maker has seen, so none of those can overrule it.
  claim every held in @edits { held.id < result }
  claim result.device == device

  latest = @edits.last()?.id.time else 0
  EditId { time: latest + 1, device }
}

// It makes no difference in what order edits arrived, or how often.
pub proof fn same_edits_give_same_history(a: History, b: History) {
  require every held in a.edits { b.holds(held) }
  require every held in b.edits { a.holds(held) }
  claim identical(a.edits, b.edits)
}

// The time of the latest edit held from each device. A device's edits are always taken in oldest
// first, so this says exactly which ones are held.
pub type Seen { latest: Map<Text, Int> = Map() }

pub fn Seen.new() -> Seen { Seen {} }

pub fn Seen.has(self, id: EditId) -> Bool {
  @latest.get(id.device) is some(time) and id.time <= time
}

pub fn Seen.has_all(self, other: Seen) -> Bool {
  claim if result {
    every id: EditId {
      if other.has(id) { @has(id) }
    }
  }

  other.latest.all((device, time) => @has(EditId { time, device }))
}

// The edits include this one, or a later one from the same device.
pub spec fn reaches(edits: [Edit], id: EditId) -> Bool {
  any held in edits { held.id.device == id.device and id.time <= held.id.time }
}

pub spec fn Seen.sums_up(self, edits: [Edit]) -> Bool {
  every id: EditId { @has(id) == reaches(edits, id) }
}

pub fn Seen.add(edit self, id: EditId) {
  claim every other: EditId {
    @has(other) == ((old self).has(other) or (other.device == id.device and other.time <= id.time))
  }

  if not @has(id) { @latest[id.device] = id.time }
}

// Returns the edits that another device lacks, oldest first.
pub fn History.missing_from(self, seen: Seen) -> List<Edit> {
  claim is_oldest_first(result) and includes_all(@edits, result)
  claim every held in @edits { seen.has(held.id) or includes(result, held) }

  @edits.filter(held => not seen.has(held.id))
}
