// There's one supervisor to a folder, for as long as it's there and no longer.
import exec { Script }
import io
import server/scenarios { CommandResult, main_host, run_command, start_command, wait }
import ./scenes { coolant, in_running_shop, status_line }
import ./scripts { beats, in_scripted_shop, register, started_names }
import ./stand_ins { FakeFloor, Floor }

with scenarios, Floor = FakeFloor.new()

test "only one supervisor at a time can use a folder" {
  in_scripted_shop(() => {
    first = start_command("shop")
    wait(5s)
    expect run_command("shop")
      == CommandResult { exit_code: 2, stderr: "supervisor: another supervisor is using shop\n" }
    expect run_command("shop --check").exit_code == 0 and Exec.calls.size == 3

    first.signal(:kill)
    wait(1s)
    _ = start_command("shop")
    wait(5s)
    expect Exec.calls.size == 6
  })
}

// Whether another program could lock this without waiting.
fn can_lock(path: Path) -> Bool {
  main_host().run_function(() => {
    _lock = io.lock(path, 0s) catch e {
      expect e.reason is :busy
      return false
    }

    true
  })
}

// Across a network share only the file's lock counts, so the folder's mustn't stand in for it.
test "each lock is held until the last process has gone" {
  in_scripted_shop(() => {
    register("coolant", Script { ..beats(300), ignores_signals: true })
    supervisor = start_command("shop")
    wait(2m)
    expect started_names().has("saw") and not can_lock("shop/lock") and not can_lock("shop/")
    supervisor.signal(:term)
    wait(2900ms)
    expect not can_lock("shop/lock") and not can_lock("shop/")
    expect supervisor.wait_for_exit(1s) == 0
    expect can_lock("shop/lock") and can_lock("shop/")
  })
}

test "what a killed supervisor leaves misleads neither a command nor the next supervisor" {
  in_running_shop([coolant], supervisor => {
    wait(1s)
    supervisor.signal(:kill)
    wait(100ms)
    expect status_line() == "no supervisor is running; coolant: down"
    _ = start_command("shop")
    wait(1s)
    expect status_line() == "coolant: running"
  })
}
