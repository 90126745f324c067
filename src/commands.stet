// `--status`, `--hold` and `--release`. Each returns the lines to print, or fails with its reason.
import io
import net
import system
import tasks
import ./holds
import ./locks
import ./passes
import ./plan { Id }
import ./protocol { Answer, Greeting, Request, Verb, patience }
import ./status { Snapshot }
import ./supervisor { Supervisor }

pub type Command = status | hold(Text) | release(Text)

// A command that fails or is refused says this, after the name that it's about.
pub data Failure { reason: Text }

const retry_delay = 20ms

// A supervisor may be starting or exiting, so this looks again until it has been served.
pub fn run(folder: Path, command: Command) -> List<Text> {
  var deadline = Clock.monotonic() + patience
  loop {
    if locks.for_command(folder) is not none {
      if run_alone(folder, command) is some(lines) { return lines }
      deadline = Clock.monotonic() + patience
    } else if reach(folder, deadline - Clock.monotonic()) is some((peer, greeting)) {
      return run_through(peer, greeting, folder, command)
    } else if Clock.monotonic() >= deadline {
      fail Failure { reason: "the supervisor didn't take the request within {patience}" }
    }

    _ = tasks.sleep(retry_delay)
  }
}

// Returns none unless the supervisor greets this command in time.
fn reach(folder: Path, time: Duration) -> (net.Conn, Greeting)? {
  tasks.limit_waits(time, () => {
    peer = net.connect_at("{folder}/socket") catch _ { return none }
    greeting = try protocol.receive<Greeting>(peer, system.no_limit)
    (peer, greeting)
  })
}

fn run_through(peer: net.Conn, greeting: Greeting, folder: Path, command: Command) -> List<Text> {
  match command {
    :status => greeting.status
    :hold(name) => {
      ask(peer, greeting, folder, :hold, name)
      ["{name}: held"]
    }
    :release(name) => {
      ask(peer, greeting, folder, :release, name)
      ["{name}: released"]
    }
  }
}

fn ask(peer: net.Conn, greeting: Greeting, folder: Path, verb: Verb, name: Str) {
  request = Request { verb, id: find(greeting.names, name) }
  answer = passes.show(folder, greeting.pass, () => {
    protocol.send(peer, request)
    protocol.receive<Answer>(peer, system.no_limit)
  }) catch e {
    fail Failure { reason: "it needs to write to {folder.display()}: {e.reason}" }
  }

  match answer {
    some(:done) => {}
    some(:failed(reason)) => fail Failure { reason }
    none => fail Failure { reason: "the supervisor hung up, so see what the status says" }
  }
}

// Works on the saved holds. Returns none if a supervisor or another command has got there first.
fn run_alone(folder: Path, command: Command) -> List<Text>? {
  processes = plan.parse(io.read("{folder}/processes.json"))
  names = processes.entries.map(entry => Text(entry.name))
  match command {
    :status => {
      time = Clock.monotonic()
      states = Supervisor.new(processes, holds.load(folder), time).states
      ["no supervisor is running"] + status.lines(processes, Snapshot { states, time })
    }
    :hold(name) => {
      _ = find(names, name)
      _locks = try locks.for_change(folder)
      var held = holds.load(folder)
      held.add(name)
      holds.save(folder, held)
      ["{name}: held"]
    }
    :release(name) => {
      if processes.entries[find(names, name)].manual_start {
        fail Failure { reason: "it can't start at once, because no supervisor is running" }
      }

      _locks = try locks.for_change(folder)
      held = holds.load(folder)
      if not held.has(name) { fail Failure { reason: "it isn't held" } }
      holds.save_without(folder, held, name)
      holds.tidy(folder)
      ["{name}: released"]
    }
  }
}

fn find(names: [Text], name: Str) -> Id {
  names.find_where(listed => listed == name)
    else fail Failure { reason: "no process has that name" }
}
