// The folder is replaced, even more than once, while operators give commands at its path and try to
// start other supervisors. It's judged by what the commands and the children saw.
import io
import sim
import server/scenarios {
  HostProcess, main_host, read_file, run_command, start_command, wait, write_file,
}
import ./plan { Entry }
import ./scenes { file_of, in_running_shop }
import ./shift { slack }
import ./stand_ins { FakeFloor, Floor, Life, steady }

with scenarios, Floor = FakeFloor.new()

const coolant = Entry { name: "coolant", command: ["coolant"], depends_on: [], grace_period: 2s }
const saw = Entry { ..coolant, name: "saw", command: ["saw"], depends_on: ["coolant"] }

// README.md gives this as the moment that isn't covered.
const time_to_notice = 100ms

fn rename(from: Str, to: Str) {
  main_host().run_function(() => io.rename("./{from}", "./{to}"))
}

// The new folder has no saved holds, like a copy that was made before them.
fn replace_shop(old_name: Str, gap: Duration) {
  write_file("new/processes.json", file_of([coolant, saw]))
  rename("shop", old_name)
  wait(gap)
  rename("new", "shop")
}

test "whenever the folder is replaced, no answer is false and no held saw runs" (_seed: u32) {
  Floor.add_life("coolant", Life { ..steady, stops_after: none })
  stops_after = if Sim.below(2) == 0 { none } else { 100ms * Sim.below(20) }
  Floor.add_life("saw", Life { ..steady, stops_after })
  in_running_shop([coolant, saw], first => {
    wait(1s)
    var held_at: Moment? = none
    if Sim.below(3) == 0 {
      expect run_command("shop --hold saw").exit_code == 0
      held_at = Clock.now()
    }

    moved = Clock.now()
    for number in 0..=Sim.below(3) {
      replace_shop("old {number}", gap: 10ms * Sim.below(30))
      wait(time_to_notice)
    }

    // Each command is noted when it's seen to have ended.
    var waiting = List<HostProcess>(), said_down = List<Moment>()
    for tick in 0..600 {
      if tick < 500 and Sim.below(40) == 0 {
        waiting.push(start_command(["shop", "shop --status", "shop --hold saw"][Sim.below(3)]))
      }

      wait(10ms)
      for command in waiting.filter(command => command.exit_code() == 0) {
        if command.stdout().contains("saw: down") { said_down.push(Clock.now()) }
        if command.stdout() == "saw: held\n" and held_at is none { held_at = Clock.now() }
      }

      waiting.retain(command => command.exit_code() is none)
    }

    expect first.exit_code() == 0
    expect first.stdout().count(" shutting down, because its folder was moved or replaced\n") == 1
    runs = Floor.runs()
    [first_pump, first_saw, ..] = runs else panic("the shop never ran")
    expect first_saw.told_to_stop is some(told) and told < moved + time_to_notice + slack
    expect first_pump.told_to_stop is some(told) and told >= first_saw.last_seen
    expect runs[2..].all(run => run.started >= first_pump.last_seen)
    expect said_down.all(moment => moment >= first_saw.last_seen)
    if held_at is some(held) {
      expect runs.all(run => run.name != "saw" or run.last_seen <= held)
      expect read_file("shop/holds.json") == `{"held":["saw"]}` + "\n"
    }
  })
}

test "a hold that reaches the supervisor at its folder's new path fails, and replaces no holds" {
  Floor.add_life("coolant", Life { ..steady, stops_after: none })
  in_running_shop([coolant, saw], first => {
    wait(1s)
    write_file("new/holds.json", `{"held": ["coolant"]}`)
    replace_shop("old", gap: 0s)
    expect run_command("old --hold saw").stderr.ends_with(
      "it's in effect, but it couldn't be saved: the supervisor's folder was moved or replaced\n"
    )

    expect first.wait_for_exit(1m) == 0
    expect read_file("shop/holds.json") == `{"held":["coolant","saw"]}` + "\n"
  })
}

test "a folder that's only moved away is a shutdown, and a failing disk isn't" {
  in_running_shop([coolant, saw], first => {
    wait(1s)
    for fault in [scenarios.DiskFault.error, :stalled("shop"), :ok] {
      scenarios.set_disk_fault(fault, optional: true)
      wait(1s)
    }

    expect not first.stdout().contains("shutting down")
    rename("shop", "old")
    expect first.wait_for_exit(200ms) == 0 and first.stderr() == ""
  })
}
