// The operator's commands. Each returns the lines to print, or fails with its reason.
import io
import net
import system
import tasks
import ./holds
import ./locks
import ./passes
import ./plan { Id, Plan }
import ./protocol { Greeting, Peer, Verb, patience }
import ./status { Snapshot }
import ./supervisor { Supervisor }

pub type Command = status | change(Verb, name: Text)

// A command that fails or is refused says this, after the name that it's about.
pub data Failure { reason: Text }

const retry_delay = 20ms

// A supervisor may be starting or exiting, so this looks again until it has been served.
pub fn run(folder: Path, command: Command) -> List<Text> {
  claim never uses files except [
    io.read,
    locks.for_command,
    locks.for_change,
    holds.load,
    holds.save,
    holds.save_without,
    holds.tidy,
    passes.demand_of_self,
    passes.show,
  ]

  var deadline = Clock.monotonic() + patience
  loop {
    if locks.for_command(folder) is not none {
      if run_alone(folder, command) is some(lines) { return lines }
      deadline = Clock.monotonic() + patience
    } else if run_through_supervisor(folder, command, deadline) is some(lines) {
      return lines
    } else if Clock.monotonic() >= deadline {
      fail Failure { reason: "the supervisor didn't take the request within {patience}" }
    }

    _ = tasks.sleep(retry_delay)
  }
}

// Returns none unless the supervisor greets this command in time.
fn reach(folder: Path, time: Duration) -> (Peer, Greeting)? {
  tasks.limit_waits(time, () => {
    conn = net.connect_at("{folder}/socket") catch _ { return none }
    var peer = Peer.new(conn, system.no_limit)
    greeting = try peer.receive<Greeting>()
    (peer, greeting)
  })
}

// Returns none if the supervisor didn't take the request.
fn run_through_supervisor(folder: Path, command: Command, deadline: MonotonicTime) -> List<Text>? {
  var (peer, greeting) = try reach(folder, deadline - Clock.monotonic())
  :change(verb, name) = command else return greeting.status
  id = find(greeting.names, name)
  pass = greeting.pass else if verb is :restart { passes.demand_of_self(folder) } else { none }
  answer = passes.show(folder, pass, () => peer.ask(verb, id, deadline)) catch e {
    fail Failure { reason: "it needs to write to {folder.display()}: {e.reason}" }
  }

  match answer {
    some(:done) => success(verb, name)
    some(:failed(reason)) => fail Failure { reason }
    some(:not_taken) => none
    else => fail Failure { reason: "the supervisor hung up, so see what the status says" }
  }
}

// Works on the saved holds. Returns none if a supervisor or another command has got there first.
fn run_alone(folder: Path, command: Command) -> List<Text>? {
  claim before holds.save(_, _) { command is not :status and locks.for_change returned some(_) }
  claim if command is :change(:restart, _) { fails and locks.for_change never called }
  claim if succeeds and result is not none and command is :change(:hold, name) {
    any holds.save(_, saved) returned _ { saved.has(name) }
  }

  processes = plan.load(folder)
  match command {
    :status => status_alone(folder, processes)
    :change(:hold, name) => hold_alone(folder, processes, name)
    :change(:release, name) => release_alone(folder, processes, name)
    :change(:restart, name) => {
      check_name(processes, name)
      fail Failure { reason: "no supervisor is running" }
    }
  }
}

fn status_alone(folder: Path, processes: Plan) -> List<Text> {
  time = Clock.monotonic()
  held = holds.load(folder)
  states = Supervisor.new(processes, held, time).states
  ["no supervisor is running"]
    + status.lines(processes, Snapshot { states, time })
    + holds.unlisted(held, processes).map(name => "{name}: held, but not in processes.json")
}

fn hold_alone(folder: Path, processes: Plan, name: Str) -> List<Text>? {
  check_name(processes, name)
  _locks = try locks.for_change(folder)
  var held = holds.load(folder)
  held.add(name)
  holds.save(folder, held)
  success(:hold, name)
}

// A saved hold can be released even if no process has its name any longer.
fn release_alone(folder: Path, processes: Plan, name: Str) -> List<Text>? {
  if processes.entries.any(entry => entry.name == name and entry.manual_start) {
    fail Failure { reason: "it can't start at once, because no supervisor is running" }
  }

  _locks = try locks.for_change(folder)
  held = holds.load(folder)
  if not held.has(name) {
    check_name(processes, name)
    fail Failure { reason: "it isn't held" }
  }

  holds.save_without(folder, held, name)
  holds.tidy(folder)
  success(:release, name)
}

fn success(verb: Verb, name: Str) -> List<Text> { ["{name}: {verb.participle}"] }

fn check_name(processes: Plan, name: Str) {
  _ = find(processes.entries.map(entry => Text(entry.name)), name)
}

fn find(names: [Text], name: Str) -> Id {
  names.find_where(listed => listed == name)
    else fail Failure { reason: "no process has that name" }
}
