// `--release` with a supervisor running, judged by what its children saw.
import server/scenarios { HostProcess, run_command, set_disk_fault, start_command, wait }
import ./plan { Entry }
import ./scenes { coolant, dust, in_running_shop, prints, saw, says, status_line }
import ./stand_ins { FakeFloor, Floor, Life }

with scenarios, Floor = FakeFloor.new()

test "a release ends a give-up, and the exit code forgets it" {
  for _ in 0..3 {
    Floor.add_life("coolant", Life { beats: [200ms], crashes_after: 1s })
  }

  in_running_shop([saw, Entry { ..coolant, max_restarts: 1 }, dust], supervisor => {
    wait(10s)
    expect status_line() == "coolant: given up; dust: running; saw: down, waiting for coolant"
    expect run_command("shop --release saw")
      == says("the release of saw failed: it's neither held nor given up on")
    expect run_command("shop --release coolant") == prints(["coolant: released"])
    for time in [800ms, 5s] {
      wait(time)
      expect status_line() == "coolant: running; dust: running; saw: running"
    }

    expect Floor.runs().count(run => run.name == "coolant") == 4
    supervisor.signal(:term)
    expect supervisor.wait_for_exit(1s) == 0
  })
}

// Checks that the saw is held now, and would be for the next supervisor.
fn expect_saw_still_held(supervisor: HostProcess) {
  wait(1m)
  expect not supervisor.stdout().contains("released")
  expect Floor.runs().count(run => run.name == "saw") <= 1
  supervisor.signal(:kill)
  wait(1s)
  expect status_line().ends_with("saw: down, held")
}

test "a release that a suspended supervisor didn't take never takes effect" {
  in_running_shop([saw, coolant, dust], supervisor => {
    wait(1s)
    _ = run_command("shop --hold saw")
    supervisor.signal(:stop)
    expect run_command("shop --release saw")
      == says("the release of saw failed: the supervisor didn't take the request within 5s")
    supervisor.signal(:cont)
    expect_saw_still_held(supervisor)
  })
}

test "a release that can't be saved changes nothing, wherever the disk fails" {
  fault: scenarios.DiskFault = each(:full, :error_after(each(0..4)))
  in_running_shop([saw, coolant, dust], supervisor => {
    wait(1s)
    _ = run_command("shop --hold saw")
    set_disk_fault(fault)
    refusal = run_command("shop --release saw")
    expect refusal.exit_code == 2 and refusal.stderr.contains("saw failed: it couldn't be saved")
    set_disk_fault(:ok)
    expect_saw_still_held(supervisor)
  })
}

test "a release that's being saved is undone by a shutdown, a hold or its command's end" {
  event = each("shutdown", "hold", "interrupt")
  in_running_shop([saw, coolant, dust], supervisor => {
    wait(1s)
    _ = run_command("shop --hold saw")
    set_disk_fault(:slow(500ms))
    release = start_command("shop --release saw")
    wait(200ms)
    match event {
      "shutdown" => supervisor.signal(:term)
      "hold" => expect run_command("shop --hold saw") == prints(["saw: held"])
      else => release.signal(:int)
    }

    expect release.wait_for_exit(1m) == if event == "interrupt" { 130 } else { 2 }
    expect_saw_still_held(supervisor)
  })
}
