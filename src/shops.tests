// These tests run the real main on other shops, and judge it by what its children saw.
import json
import server/scenarios { HostProcess, start_command, wait, write_file }
import ./main as program
import ./plan { Entry }
import ./stand_ins { FakeFloor, Floor, Life, Run }

with scenarios, Floor = FakeFloor.new()

fn in_shop(entries: List<Entry>, scene: fn(HostProcess)) {
  scenarios.run(program.main, autostart: false, other_programs: stand_ins.play, () => {
    write_file("/proc/self/status", "SigIgn:\t0000000000300000\n")
    write_file("shop/processes.json", `{"processes": ` + json.encode(entries) + "}")
    scene(start_command("shop"))
  })
}

fn entry(name: Str, depends_on: List<Text> = []) -> Entry {
  Entry { name, command: [name], depends_on }
}

// Its times are in tenths of a second, since each simulated call takes a millisecond or so.
fn describe(run: Run, launch: Moment) -> Text {
  told = if run.told_to_stop is some(time) { ", told at {tenths(time - launch)}" } else { "" }
  "{run.name} at {tenths(run.started - launch)}{told}, {run.ending} at {tenths(run.last_seen - launch)}"
}

fn tenths(time: Duration) -> Duration { 100ms * ((time + 20ms) / 100ms) }

test "each process in a chain gets its own signals, at its own times" {
  Floor.add_life("water", Life { beats: [1s], stops_after: 300ms })
  Floor.add_life("coolant", Life { beats: List.filled(99, 500ms), stops_after: none })
  Floor.add_life("saw", Life { beats: List.filled(99, 500ms), stops_after: none })
  entries = [
    Entry { ..entry("saw", ["coolant"]), grace_period: 0s },
    Entry { ..entry("coolant", ["water"]), grace_period: 1500ms },
    Entry { ..entry("water"), heartbeat_timeout: 3s, restart_delay: 2s },
  ]

  in_shop(entries, supervisor => {
    launch = Clock.now()
    wait(10s)
    supervisor.signal(:term)
    expect supervisor.wait_for_exit(1s) == 0
    expect Floor.runs().map(run => describe(run, launch)) == [
      "water at 0s, told at 5.5s, stopped at 5.8s",
      "coolant at 1s, told at 4s, killed at 5.5s",
      "saw at 1.5s, told at 4s, killed at 4s",
      "water at 7.8s, told at 10s, stopped at 10s",
      "coolant at 8s, told at 10s, stopped at 10s",
      "saw at 8.2s, told at 10s, stopped at 10s",
    ]
  })
}

test "times that are as good as forever don't wrap around" {
  Floor.add_life("saw", Life { beats: [1s], stops_after: 2s })
  Floor.add_life("dust", Life { beats: [], crashes_after: 1s })
  entries = ["saw", "dust"].map(name => Entry {
    ..entry(name),
    startup_timeout: forever,
    heartbeat_timeout: forever,
    grace_period: forever,
    restart_delay: forever,
    restart_window: forever,
  })

  in_shop(entries, supervisor => {
    launch = Clock.now()
    wait(1h)
    supervisor.signal(:term)
    expect supervisor.wait_for_exit(1m) == 0
    expect Floor.runs().map(run => describe(run, launch))
      == ["saw at 0s, told at 3600s, stopped at 3602s", "dust at 0s, crashed at 1s"]
  })
}
