// Several operators give commands at once, while processes fail and the supervisor is killed and
// started again. The commands' rules are judged by what the commands and the children saw.
import sim
import server/scenarios { HostProcess, start_command, wait }
import ./plan { Entry }
import ./scenes { in_running_shop }
import ./shift { slack }
import ./stand_ins { FakeFloor, Floor, Life, Run }

with scenarios, Floor = FakeFloor.new()

const names: List<Text> = ["coolant", "dust", "saw", "feed"]

// All that it depends on, directly or not.
fn needs(name: Str) -> List<Text> {
  match name {
    "saw" => ["coolant", "dust"]
    "feed" => ["coolant", "dust", "saw"]
    else => []
  }
}

data Call { option: Text, name: Text, process: HostProcess, began: Moment, ended: Moment? = none }

fn Call.end(self) -> Moment { @ended else panic("the command never ended") }

// A release whose supervisor was killed under it may have been saved.
fn Call.may_have_released(self, name: Str) -> Bool {
  @option == "--release"
    and @name == name
    and (@process.exit_code() == 0 or @process.stderr().contains("hung up"))
}

fn pass_time(edit calls: List<Call>, ticks: Int) {
  for _ in 0..ticks {
    wait(10ms)
    for edit call in calls {
      if call.ended is none and call.process.exit_code() is not none { call.ended = Clock.now() }
    }
  }
}

// Only a release that ended after the hold began can have lifted it.
fn check_hold(hold: Call, calls: [Call], runs: [Run]) {
  releases = calls.filter(call => call.may_have_released(hold.name) and call.end() > hold.began)
  until = releases.map(call => call.began).min() else Clock.now()
  for run in runs.filter(run => run.name == hold.name or needs(run.name).has(hold.name)) {
    expect until <= hold.end() or run.last_seen <= hold.end() or run.started >= until
  }
}

fn check_manual_starts(name: Str, calls: [Call], runs: [Run]) {
  var releases = calls.filter(call => call.may_have_released(name)).sorted_by(call => call.end())
  for run in runs.filter(run => run.name == name) {
    at = releases.find_where(call => call.began < run.started < call.end() + slack)
    _ = releases.remove(at else panic("{name} started without a release of its own"))
  }
}

// Coolant and dust need nothing, so nothing excuses stopping one while the saw is there.
fn check_saw_goes_first(runs: [Run]) {
  for run in runs.filter(run => run.name is "coolant" | "dust") {
    told = run.told_to_stop else continue
    expect not runs.any(other => other.name == "saw" and other.started < told < other.last_seen)
  }
}

// Each restart that succeeded had a new copy of its own, which had sent a heartbeat by then.
fn check_new_copies(name: Str, calls: [Call], runs: [Run]) {
  var copies = runs.filter(run => run.name == name)
  restarts = calls.filter(call => call.option == "--restart" and call.name == name)
  for restart in restarts.sorted_by(call => call.end()) {
    if restart.process.exit_code() != 0 {
      expect restart.process.exit_code() == 2 and restart.process.stdout() == ""
      continue
    }

    at = copies.find_where(run => {
      run.started > restart.began and run.beats.first() is some(beat) and beat <= restart.end()
    })

    _ = copies.remove(at else panic("{name} was said to be restarted, with no new copy"))
  }
}

// A restart that was accepted stops only its process and the dependents, each once at most.
fn check_restart_stops(log: Str) {
  var stoppable = Map<Text, Set<Text>>()
  for line in log.lines() {
    match line.replace(":", "").words().list()[1..] {
      [name, "restarting"] =>
        stoppable[name] = Set.of(names.filter(other => other == name or needs(other).has(name)))
      [stopped, "stopping,", "because", name, "is", "being", "restarted"] => {
        edit left = stoppable.get(name) else panic("no restart of {name} was accepted")
        expect left.has(stopped)
        left.swap_remove(stopped)
      }
      else => {}
    }
  }
}

fn any_life() -> Life {
  Life {
    beats: List.filled(if Sim.below(3) == 0 { Sim.below(20) } else { 999 }, 100ms),
    crashes_after: if Sim.below(2) == 0 { 50ms } else { none },
    stops_after: if Sim.below(4) > 0 { 50ms * Sim.below(4) } else { none },
  }
}

test "the rules hold for any holds and releases at any times" (_seed: u32) {
  try_crowd(["--hold", "--release", "--release", "--release"])
}

test "the rules hold with restarts among them" (_seed: u32) {
  try_crowd(["--hold"] + List.filled(5, "--release") + List.filled(10, "--restart"))
}

// Each command is drawn from `options`.
fn try_crowd(options: [Text]) {
  entries = names.map(name => Entry {
    name,
    command: [name],
    depends_on: needs(name),
    heartbeat_timeout: 350ms,
    grace_period: 200ms,
    restart_delay: 100ms * Sim.below(2),
    max_restarts: Sim.below(3),
    manual_start: Sim.below(4) == 0,
  })

  for name in names {
    for _ in 0..5 { Floor.add_life(name, any_life()) }
  }

  in_running_shop(entries, first => {
    var supervisor = first, calls = List<Call>()
    for _ in 0..30 {
      if Sim.below(2) == 0 { pass_time(edit calls, Sim.below(40)) }
      if Sim.below(15) == 0 {
        expect supervisor.exit_code() is none
        supervisor.signal(if Sim.below(2) == 0 { :kill } else { :term })
        while supervisor.exit_code() is none { pass_time(edit calls, 1) }
        check_restart_stops(supervisor.stdout())
        supervisor = start_command("shop")
        pass_time(edit calls, Sim.below(2))
      }

      option = options[Sim.below(options.size)]
      name = names[Sim.below(names.size)]
      began = Clock.now()
      calls.push(Call { option, name, began, process: start_command("shop {option} {name}") })
    }

    pass_time(edit calls, 100)
    expect calls.all(call => call.ended is not none or call.option == "--restart")

    // A new copy that hangs has its whole startup timeout.
    for _ in 0..110 {
      if calls.any(call => call.ended is none) { pass_time(edit calls, 10) }
    }

    expect supervisor.exit_code() is none and calls.all(call => call.ended is not none)
    runs = Floor.runs()
    for hold in calls.filter(call => call.option == "--hold") {
      expect hold.process.exit_code() == 0 or hold.process.stderr().contains("hung up")
      if hold.process.exit_code() == 0 { check_hold(hold, calls, runs) }
    }

    for entry in entries.filter(entry => entry.manual_start) {
      check_manual_starts(entry.name, calls, runs)
    }

    for name in names { check_new_copies(name, calls, runs) }
    check_restart_stops(supervisor.stdout())
    check_saw_goes_first(runs)
  })
}
