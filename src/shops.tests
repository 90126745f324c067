// These tests run the real main on other shops, and judge it by what its children saw.
import sim
import time
import server/scenarios { wait }
import ./plan { Entry }
import ./scenes { describe, in_running_shop }
import ./shift { Shift }
import ./stand_ins { FakeFloor, Floor, Life }

with scenarios, Floor = FakeFloor.new()

fn entry(name: Str, depends_on: List<Text> = []) -> Entry {
  Entry { name, command: [name], depends_on }
}

test "each process in a chain gets its own signals, at its own times" {
  Floor.add_life("water", Life { beats: [1s], stops_after: 300ms })
  Floor.add_life("coolant", Life { beats: List.filled(99, 500ms), stops_after: none })
  Floor.add_life("saw", Life { beats: List.filled(99, 500ms), stops_after: none })
  entries = [
    Entry { ..entry("saw", ["coolant"]), grace_period: 0s },
    Entry { ..entry("coolant", ["water"]), grace_period: 1500ms },
    Entry { ..entry("water"), heartbeat_timeout: 3s, restart_delay: 2s },
  ]

  in_running_shop(entries, supervisor => {
    launch = Clock.now()
    wait(10s)
    supervisor.signal(:term)
    expect supervisor.wait_for_exit(1s) == 0
    expect Floor.runs().map(run => describe(run, launch)) == [
      "water at 0s, told at 5.5s, stopped at 5.8s",
      "coolant at 1s, told at 4s, killed at 5.5s",
      "saw at 1.5s, told at 4s, killed at 4s",
      "water at 7.8s, told at 10s, stopped at 10s",
      "coolant at 8s, told at 10s, stopped at 10s",
      "saw at 8.2s, told at 10s, stopped at 10s",
    ]
  })
}

test "times that are as good as forever don't wrap around" {
  Floor.add_life("saw", Life { beats: [1s], stops_after: 2s })
  Floor.add_life("dust", Life { beats: [], crashes_after: 1s })
  entries = ["saw", "dust"].map(name => Entry {
    ..entry(name),
    startup_timeout: forever,
    heartbeat_timeout: forever,
    grace_period: 60s,  // This is the only time that has a limit.
    restart_delay: forever,
    restart_window: forever,
  })

  in_running_shop(entries, supervisor => {
    launch = Clock.now()
    wait(1h)
    supervisor.signal(:term)
    expect supervisor.wait_for_exit(1m) == 0
    expect Floor.runs().map(run => describe(run, launch))
      == ["saw at 0s, told at 3600s, stopped at 3602s", "dust at 0s, crashed at 1s"]
  })
}

// Draws one of these times. They're whole tenths of a second, so that many things happen together.
fn tenths_from(low: Int, high: Int) -> Duration { 100ms * (low + Sim.below(high - low + 1)) }

// It depends on any of the earlier names. Its timeouts fall between two tenths, so that it's never
// in doubt whether a heartbeat came in time.
fn any_entry(name: Str, earlier: [Text]) -> Entry {
  Entry {
    ..entry(name, earlier.filter(_ => Sim.below(2) == 0)),
    startup_timeout: tenths_from(2, 8) + 50ms,
    heartbeat_timeout: tenths_from(2, 6) + 50ms,
    grace_period: tenths_from(0, 6),
    restart_delay: tenths_from(0, 5),
    max_restarts: Sim.below(4),
    restart_window: tenths_from(5, 60),
  }
}

fn any_life() -> Life {
  Life {
    beats: List.filled_by(
      Sim.below(20),
      _ => tenths_from(1, if Sim.below(8) == 0 { 9 } else { 2 }),
    ),
    crashes_after: if Sim.below(2) == 0 { tenths_from(1, 4) } else { none },
    stops_after: if Sim.below(3) > 0 { tenths_from(0, 5) } else { none },
  }
}

const names: List<Text> = ["water", "coolant", "dust", "saw", "feeder"]

fn any_shop() -> List<Entry> {
  var entries = List<Entry>()
  for at, name in names[..1 + Sim.below(names.size)] {
    entries.insert(Sim.below(at + 1), any_entry(name, names[..at]))
    for _ in 0..Sim.below(6) { Floor.add_life(name, any_life()) }
  }

  entries
}

test "the rules hold for any dependencies, times and misbehavior" (_seed: u32) {
  entries = any_shop()
  in_running_shop(entries, supervisor => {
    launch = Clock.now()
    wait(tenths_from(1, 150))
    shutdown = Clock.now()
    supervisor.signal(:term)
    exit_code = supervisor.wait_for_exit(1m)
    log = supervisor.stdout()
    Shift {
      entries,
      launch,
      shutdown,
      runs: Floor.runs(),
      exit: Clock.now(),
      exit_code,
      log,
    }.check()
  })
}

test "however the supervisor is held up, each start follows recent heartbeats" (_seed: u32) {
  entries = any_shop().map(drawn => Entry { ..drawn, startup_timeout: tenths_from(2, 100) })
  in_running_shop(entries, supervisor => {
    for _ in 0..4 {
      wait(tenths_from(0, 3) + 50ms)
      supervisor.signal(:stop)
      wait(tenths_from(1, 50))
      supervisor.signal(:cont)
    }

    wait(1s)

    // The log says when a start was chosen. Nothing can help a stall between that and the start.
    for line in supervisor.stdout().lines() {
      started =
        entries.first_where(listed => line.ends_with(" {listed.name}: starting")) else continue
      chosen = time.parse(line.cut(' ').0) else panic("a line has no time")
      for needed in entries.filter(listed => started.depends_on.has(listed.name)) {
        oldest = chosen - needed.heartbeat_timeout - 250ms  // NOTES.md gives this allowance.
        expect Floor.runs().any(run => {
          run.name == needed.name and run.beats.any(beat => oldest <= beat <= chosen)
        })
      }
    }
  })
}
