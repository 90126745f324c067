// `--status`, `--hold` and `--release`. Each returns the lines to print, or fails with its reason.
import io
import net
import system
import tasks
import ./holds
import ./locks
import ./plan { Plan }
import ./protocol { Greeting, patience }
import ./status { Snapshot }
import ./supervisor { Supervisor }

pub type Command = status | hold(Text) | release(Text)

// A command that fails or is refused says this, after the name that it's about.
pub data Failure { reason: Text }

const retry_delay = 20ms

// A supervisor may be starting or exiting, so this looks again until it has been served.
pub fn run(folder: Path, command: Command) -> List<Text> {
  var deadline = Clock.monotonic() + patience
  loop {
    if locks.for_command(folder) is not none {
      if run_alone(folder, command) is some(lines) { return lines }
      deadline = Clock.monotonic() + patience
    } else if reach(folder, deadline - Clock.monotonic()) is some((_, greeting)) {
      if command is not :status { fail Failure { reason: "a supervisor is running" } }
      return greeting.status
    } else if Clock.monotonic() >= deadline {
      fail Failure { reason: "the supervisor didn't take the request within {patience}" }
    }

    _ = tasks.sleep(retry_delay)
  }
}

// Returns none unless the supervisor greets this command in time.
fn reach(folder: Path, time: Duration) -> (net.Conn, Greeting)? {
  tasks.limit_waits(time, () => {
    peer = net.connect_at("{folder}/socket") catch _ { return none }
    greeting = try protocol.receive<Greeting>(peer, system.no_limit)
    (peer, greeting)
  })
}

// Works on the saved holds. Returns none if a supervisor or another command has got there first.
fn run_alone(folder: Path, command: Command) -> List<Text>? {
  processes = plan.parse(io.read("{folder}/processes.json"))
  match command {
    :status => {
      time = Clock.monotonic()
      states = Supervisor.new(processes, holds.load(folder), time).states
      ["no supervisor is running"] + status.lines(processes, Snapshot { states, time })
    }
    :hold(name) => {
      _ = find(processes, name)
      _locks = try locks.for_change(folder)
      var held = holds.load(folder)
      held.add(name)
      holds.save(folder, held)
      ["{name}: held"]
    }
    :release(name) => {
      if find(processes, name).manual_start {
        fail Failure { reason: "it can't start at once, because no supervisor is running" }
      }

      _locks = try locks.for_change(folder)
      held = holds.load(folder)
      if not held.has(name) { fail Failure { reason: "it isn't held" } }
      holds.save_without(folder, held, name)
      holds.tidy(folder)
      ["{name}: released"]
    }
  }
}

fn find(processes: Plan, name: Str) -> read plan.Entry {
  processes.entries.first_where(entry => entry.name == name)
    else fail Failure { reason: "no process has that name" }
}
