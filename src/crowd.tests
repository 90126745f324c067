// Several operators give commands at once, while processes fail and the supervisor is killed and
// started again. The ticket's three rules are judged by what the commands and the children saw.
import json
import sim
import server/scenarios { HostProcess, start_command, wait, write_file }
import ./main as program
import ./plan { Entry }
import ./shift { slack }
import ./stand_ins { FakeFloor, Floor, Life, Run }

with scenarios, Floor = FakeFloor.new()

const names: List<Text> = ["coolant", "dust", "saw", "feed"]

// All that it depends on, directly or not.
fn needs(name: Str) -> List<Text> {
  match name {
    "saw" => ["coolant", "dust"]
    "feed" => ["coolant", "dust", "saw"]
    else => []
  }
}

data Call { option: Text, name: Text, process: HostProcess, began: Moment, ended: Moment? = none }

fn Call.end(self) -> Moment { @ended else panic("the command never ended") }

// A release whose supervisor was killed under it may have been saved.
fn Call.may_have_released(self, name: Str) -> Bool {
  @option == "--release"
    and @name == name
    and (@process.exit_code() == 0 or @process.stderr().contains("hung up"))
}

fn pass_time(edit calls: List<Call>, ticks: Int) {
  for _ in 0..ticks {
    wait(10ms)
    for edit call in calls {
      if call.ended is none and call.process.exit_code() is not none { call.ended = Clock.now() }
    }
  }
}

// Only a release that ended after the hold began can have lifted it.
fn check_hold(hold: Call, calls: [Call], runs: [Run]) {
  releases = calls.filter(call => call.may_have_released(hold.name) and call.end() > hold.began)
  until = releases.map(call => call.began).min() else Clock.now()
  for run in runs.filter(run => run.name == hold.name or needs(run.name).has(hold.name)) {
    expect until <= hold.end() or run.last_seen <= hold.end() or run.started >= until
  }
}

fn check_manual_starts(name: Str, calls: [Call], runs: [Run]) {
  var releases = calls.filter(call => call.may_have_released(name)).sorted_by(call => call.end())
  for run in runs.filter(run => run.name == name) {
    at = releases.find_where(call => call.began < run.started < call.end() + slack)
    _ = releases.remove(at else panic("{name} started without a release of its own"))
  }
}

// Coolant and dust need nothing, so nothing excuses stopping one while the saw is there.
fn check_saw_goes_first(runs: [Run]) {
  for run in runs.filter(run => run.name is "coolant" | "dust") {
    told = run.told_to_stop else continue
    expect not runs.any(other => other.name == "saw" and other.started < told < other.last_seen)
  }
}

fn any_life() -> Life {
  Life {
    beats: List.filled(if Sim.below(3) == 0 { Sim.below(20) } else { 999 }, 100ms),
    crashes_after: if Sim.below(2) == 0 { 50ms } else { none },
    stops_after: if Sim.below(4) > 0 { 50ms * Sim.below(4) } else { none },
  }
}

test "the rules hold for any commands at any times" (_seed: u32) {
  entries = names.map(name => Entry {
    name,
    command: [name],
    depends_on: needs(name),
    heartbeat_timeout: 350ms,
    grace_period: 200ms,
    restart_delay: 100ms * Sim.below(2),
    max_restarts: Sim.below(3),
    manual_start: Sim.below(4) == 0,
  })

  for name in names {
    for _ in 0..5 { Floor.add_life(name, any_life()) }
  }

  scenarios.run(program.main, autostart: false, other_programs: stand_ins.play, () => {
    write_file("/proc/self/status", "SigIgn:\t0000000000300000\n")
    write_file("shop/processes.json", `{"processes": ` + json.encode(entries) + "}")
    var supervisor = start_command("shop"), calls = List<Call>()
    for _ in 0..30 {
      if Sim.below(2) == 0 { pass_time(edit calls, Sim.below(40)) }
      if Sim.below(15) == 0 {
        expect supervisor.exit_code() is none
        supervisor.signal(if Sim.below(2) == 0 { :kill } else { :term })
        while supervisor.exit_code() is none { pass_time(edit calls, 1) }
        supervisor = start_command("shop")
        pass_time(edit calls, Sim.below(2))
      }

      option = if Sim.below(4) == 0 { "--hold" } else { "--release" }
      name = names[Sim.below(names.size)]
      began = Clock.now()
      calls.push(Call { option, name, began, process: start_command("shop {option} {name}") })
    }

    pass_time(edit calls, 100)
    expect supervisor.exit_code() is none and calls.all(call => call.ended is not none)
    runs = Floor.runs()
    for hold in calls.filter(call => call.option == "--hold") {
      expect hold.process.exit_code() == 0 or hold.process.stderr().contains("hung up")
      if hold.process.exit_code() == 0 { check_hold(hold, calls, runs) }
    }

    for entry in entries.filter(entry => entry.manual_start) {
      check_manual_starts(entry.name, calls, runs)
    }

    check_saw_goes_first(runs)
  })
}
