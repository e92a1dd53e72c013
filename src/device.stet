// The rules that each device follows. It keeps telling the others what it has seen, and they answer
// with all that it lacks. So a message that's lost, repeated or late needs no special handling, and
// no edit ever arrives ahead of one that it depends on.
//
// Whoever runs a device has to save the edits that it returns, in order, before using it again.
import ./chart { Chart }
import ./edits { Action, Edit }
import ./history { History, Seen }
import ./requests { Request, action_for, grants }

pub type Message = seen(Seen) | missing(List<Edit>)

pub type Reaction = nothing | reply(Message) | save(List<Edit>)

pub type Device {
  pub readonly name: Text,
  pub readonly history: History = History(),
  pub readonly seen: Seen = Seen(),
}

// Starts a device from the edits on its disk, which are all that a crash leaves.
pub fn Device.start(name: Str, saved: [Edit]) -> Device {
  var device = Device { name }
  for change in saved { _ = device.accept(change) }
  device
}

// Returns false if the edit was already held.
fn Device.accept(edit self, change: Edit) -> Bool {
  @seen.add(change.id)
  @history.add(change)
}

pub fn Device.chart(self) -> Chart { Chart.of(@history) }

pub fn Device.make(edit self, request: Request) -> Edit {
  claim if succeeds { @history.holds(result) } else { identical(@history, old @history) }
  claim if succeeds { grants((old self).chart(), request, result.action) }
  claim every action: Action {
    if grants((old self).chart(), request, action) { succeeds }
  }

  action = action_for(@chart(), request)
  change = Edit { id: @history.next_id(@name), action }
  _ = @accept(change)
  change
}

pub fn Device.announcement(self) -> Message { :seen(@seen) }

pub fn Device.receive(edit self, message: Message) -> Reaction {
  // No message can make a device lose or change an edit.
  claim every held in old @history.edits { @history.holds(held) }

  match message {
    :seen(theirs) => {
      missing = @history.missing_from(theirs)
      if missing.is_empty() { :nothing } else { :reply(:missing(missing)) }
    }
    :missing(changes) => {
      var fresh = List<Edit>()
      for change in changes {
        if @accept(change) { fresh.push(change) }
      }

      if fresh.is_empty() { :nothing } else { :save(fresh) }
    }
  }
}
