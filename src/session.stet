// Carries out the lines of a script on a simulated group.
import ./group { Group, Obstacle }
import ./refusals { Refusal }
import ./reports
import ./script { Line }

pub type Outcome = done(transcript: Text) | refused(reason: Text)

pub fn run_line(edit group: Group, line: Line) -> Outcome {
  transcript = carry_out(edit group, line) catch e {
    return match e {
      Refusal(refusal) => :refused(refusal.message())
      Obstacle(obstacle) => :refused(obstacle.message)
    }
  }

  :done(transcript)
}

// Returns the line itself, followed by what came of it.
fn carry_out(edit group: Group, line: Line) -> Text {
  if line.command is :request(device, _) | :query(device, _) { group.wake(device) }
  match line.command {
    :request(device, request) => {
      change = group.make(device, request)
      return "{line.text}  [{change.id}]\n"
    }
    :query(device, query) => {
      answer = reports.answer(group.device(device), query)
      return "{line.text}\n{indented(answer)}"
    }
    :tick(count) => {
      for _ in 0..count { group.tick() }
      return "{line.text}  [{totals(group)}]\n"
    }
    :settle => {
      group.settle()
      return "{line.text}  [{totals(group)}]\n"
    }
    :faults(faults) => group.set_faults(faults)
    :split(islands) => group.split(islands)
    :crash(device) => group.crash(device)
    :restart(device) => group.restart(device)
  }

  "{line.text}\n"
}

fn indented(text: Str) -> Text { text.lines().map(line => "    {line}\n").join("") }

fn totals(group: Group) -> Text {
  traffic = group.network.traffic
  messages = "sent {traffic.sent}, lost {traffic.lost}, repeated {traffic.repeated}"
  "tick {group.network.now}, {messages}, crashes {group.crashes}"
}
