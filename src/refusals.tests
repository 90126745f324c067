// When several things keep a process from starting, a release and a restart each name their own
// first, in their own words.
import server/scenarios { CommandResult, run_command, start_command, wait }
import ./plan { Entry }
import ./scenes { coolant, dust, in_running_shop, prints, saw, says }
import ./stand_ins { FakeFloor, Floor, Life, steady }

with scenarios, Floor = FakeFloor.new()

const manual_saw = Entry { ..saw, manual_start: true }
const lamp = Entry { name: "lamp", command: ["lamp"], depends_on: ["dust"] }

fn saw_cannot_start(reason: Str) -> CommandResult {
  says("the release of saw failed: it can't start at once, since {reason}")
}

test "a need that's held and down is waited for by a release, and is held for a restart" {
  in_running_shop([coolant, dust, manual_saw, lamp], _ => {
    wait(1s)
    expect run_command("shop --hold dust") == prints(["dust: held"])
    expect run_command("shop --release saw") == saw_cannot_start("it's waiting for dust")
    expect run_command("shop --restart lamp") == says("the restart of lamp failed: dust is held")
  })
}

test "while a need is still running, both name its hold before its restart" {
  Floor.add_life("lamp", Life { ..steady, stops_after: none })
  in_running_shop([coolant, dust, manual_saw, lamp], _ => {
    wait(1s)
    for (option, reason) in [("--restart", "dust is being restarted"), ("--hold", "dust is held")] {
      _ = start_command("shop {option} dust")
      wait(500ms)
      expect run_command("shop --release saw") == saw_cannot_start(reason)
      expect run_command("shop --restart lamp") == says("the restart of lamp failed: {reason}")
    }
  })
}

test "a need that's down for its restart is waited for by a release, but not by a restart" {
  in_running_shop([coolant, dust, manual_saw, lamp], _ => {
    wait(1s)
    _ = start_command("shop --restart dust")
    wait(500ms)
    expect run_command("shop --release saw") == saw_cannot_start("it's waiting for dust")
    expect run_command("shop --restart lamp")
      == says("the restart of lamp failed: dust is being restarted")
  })
}

test "a manual saw can't be restarted, or released in its delay or in a shutdown" {
  Floor.add_life("saw", Life { beats: [], crashes_after: 100ms })
  Floor.add_life("dust", Life { ..steady, stops_after: none })
  in_running_shop([coolant, dust, manual_saw], supervisor => {
    wait(1s)
    expect run_command("shop --restart saw")
      == says("the restart of saw failed: it has manual_start, so only a release can start it")
    expect run_command("shop --release saw") == prints(["saw: released"])
    wait(550ms)
    refusal = run_command("shop --release saw").stderr
    expect refusal.contains(": it can't start at once, since its restart delay has 0.5")
    expect refusal.ends_with("s to run\n")

    supervisor.signal(:term)
    wait(100ms)
    for verb in ["release", "restart"] {
      expect run_command("shop --{verb} saw")
        == says("the {verb} of saw failed: the supervisor is shutting down")
    }
  })
}
