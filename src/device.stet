// The rules that each device follows. It keeps telling the others what it has seen, and they answer
// with all that it lacks. So a message that's lost, repeated or late needs no special handling, and
// no edit ever arrives ahead of one that it depends on.
//
// Whoever runs a device has to save the edits that it returns, in order, before using it again.
import ./chart { Chart }
import ./edits {
  Action, Edit, are_grounded, is_grounded, includes, includes_all, is_oldest_first, new_edit,
  reports_holding,
}
import ./history { History, Seen }
import ./requests { Request, action_for, grants }
import ./set_aside { changes_losing_copy, is_in_losing_copy, losing_copies_are_found }

pub type Message = seen(Frozen<Seen>) | missing(List<Edit>)

pub type Reaction = nothing | reply(Message) | save(List<Edit>)

pub type Device {
  pub readonly name: Text,
  pub readonly history: History = History(),
  pub readonly seen: Seen = Seen(),
}
  claim @seen.sums_up(@history.edits)
  claim every method { @name == old @name }

// The device holds this edit, unless another one with the same id got there first.
pub spec fn Device.has_taken(self, change: Edit) -> Bool {
  any held in @history.edits { held.id == change.id }
}

// The device holds what it held before, and these edits, and no others.
pub spec fn Device.has_gained(self, before: Device, changes: [Edit]) -> Bool {
  includes_all(@history.edits, before.history.edits)
    and includes_all(@history.edits, changes)
    and every held in @history.edits { before.history.holds(held) or includes(changes, held) }
}

// The device has taken in these edits, and no others.
pub spec fn Device.has_loaded(self, saved: [Edit]) -> Bool {
  includes_all(saved, @history.edits) and every change in saved { @has_taken(change) }
}

pub fn Device.new(name: Str) -> Device {
  claim result.name == name and result.history.edits.is_empty()

  Device { name }
}

// Takes in edits from the device's own disk, so they don't have to be saved again.
pub fn Device.load(edit self, saved: [Edit]) {
  claim includes_all(@history.edits, old @history.edits)
  claim every held in @history.edits { (old @history).holds(held) or includes(saved, held) }
  claim every change in saved { @has_taken(change) }

  for change in saved { _ = @accept(change) }
}

// Returns false if the edit was already held.
fn Device.accept(edit self, change: Edit) -> Bool {
  claim result == not (old self).has_taken(change) and @has_taken(change)
  claim if result { @has_gained(old self, [change]) } else { identical(@history, old @history) }

  @seen.add(change.id)
  @history.add(change)
}

pub fn Device.chart(self) -> Chart {
  proved require are_grounded(@history.edits)
  claim never panics
  claim terminates
  claim identical(result, Chart.of(@history))

  Chart.of(@history)
}

pub fn Device.make(edit self, request: Request) -> Edit {
  proved require are_grounded(@history.edits)
  claim if succeeds { is_grounded(result, old @history.edits) }
  claim if succeeds { reports_holding(result, old @history.edits) }
  claim if succeeds {
    result.knew_copy_had_lost == changes_losing_copy(old @history.edits, result)
  }

  claim if succeeds { @history.holds(result) } else { identical(@history, old @history) }
  claim if succeeds {
    @has_gained(old self, [result]) and result.id.device == @name
  }

  claim if succeeds {
    every held in old @history.edits { held.id < result.id }
  }

  claim if succeeds { grants((old self).chart(), request, result.action) }
  claim every action: Action {
    if grants((old self).chart(), request, action) { succeeds }
  }

  chart = @chart()
  action = action_for(chart, @seen, request)
  knew_copy_had_lost = is_in_losing_copy(chart.design, action)
  change = new_edit(@history.next_id(@name), action, knew_copy_had_lost)
  proof losing_copies_are_found(@history.edits, change)
  _ = @accept(change)
  change
}

pub fn Device.announcement(self) -> Message { :seen(Frozen.of(@seen)) }

pub fn Device.receive(edit self, message: Message) -> Reaction {
  // No message can make a device lose or change an edit.
  claim every held in old @history.edits { @history.holds(held) }

  // It returns just the edits that it took in, so that all of them get saved.
  claim if result is :save(fresh) {
    @has_gained(old self, fresh)
  } else {
    identical(@history, old @history)
  }

  claim match message {
    :seen(theirs) => match result {
      :reply(:missing(missing)) => is_oldest_first(missing)
        and includes_all(@history.edits, missing)
        and every held in @history.edits { theirs.has(held.id) or includes(missing, held) }
      :nothing => every held in @history.edits { theirs.has(held.id) }
      else => false
    }
    :missing(changes) => (every change in changes { @has_taken(change) }) and match result {
      :save(fresh) =>
        includes_all(changes, fresh) and (if is_oldest_first(changes) { is_oldest_first(fresh) })
      :nothing => true
      :reply(_) => false
    }
  }

  match message {
    :seen(theirs) => {
      // Most announcements lack nothing, and that's known without going through the history.
      if theirs.has_all(@seen) { :nothing } else { :reply(:missing(@history.missing_from(theirs))) }
    }
    :missing(changes) => {
      var fresh = List<Edit>()
      for change in changes {
        if @accept(change) { fresh.push(change) }
      }

      if fresh.is_empty() { :nothing } else { :save(fresh) }
    }
  }
}
