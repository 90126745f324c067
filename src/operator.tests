// These tests give commands to the real main while it's running a shop, and judge it by what its
// children saw.
import json
import server/scenarios { CommandResult, HostProcess, run_command, start_command, wait, write_file }
import ./main as program
import ./plan { Entry }
import ./stand_ins { FakeFloor, Floor, Life }

with scenarios, Floor = FakeFloor.new()

fn in_shop(entries: List<Entry>, scene: fn(HostProcess)) {
  scenarios.run(program.main, autostart: false, other_programs: stand_ins.play, () => {
    write_file("/proc/self/status", "SigIgn:\t0000000000300000\n")
    write_file("shop/processes.json", `{"processes": ` + json.encode(entries) + "}")
    scene(start_command("shop"))
  })
}

const coolant = Entry { name: "coolant", command: ["coolant"], depends_on: [] }
const dust = Entry { name: "dust", command: ["dust"], depends_on: [] }
const saw = Entry { name: "saw", command: ["saw"], depends_on: ["coolant", "dust"] }

const steady = Life { beats: List.filled(999, 200ms) }

// The status, on one line.
fn status() -> Text {
  answer = run_command("shop --status")
  expect answer.exit_code == 0 and answer.stderr == ""
  answer.stdout.lines().join("; ")
}

fn says(reason: Str) -> CommandResult {
  CommandResult { exit_code: 2, stderr: "supervisor: {reason}\n" }
}

test "the status follows the running processes, whatever becomes of the files" {
  Floor.add_life("coolant", Life { beats: [1s] })
  Floor.add_life("saw", Life { ..steady, stops_after: 1s })
  in_shop([saw, Entry { ..coolant, max_restarts: 0 }, dust], _ => {
    wait(500ms)
    for file in ["processes.json", "holds.json"] { write_file("shop/{file}", "broken") }
    scenarios.remove_file("shop/lock")
    expect status() == "coolant: starting; dust: running; saw: down, waiting for coolant"
    wait(1s)
    expect status() == "coolant: running; dust: running; saw: running"
    wait(2s)
    expect status() == "coolant: stopping; dust: running; saw: stopping"
    wait(1s)
    expect status() == "coolant: given up; dust: running; saw: down, waiting for coolant"
  })
}

test "a suspended supervisor has 5 seconds to come back" {
  in_shop([coolant], supervisor => {
    wait(1s)
    supervisor.signal(:stop)
    asked = Clock.now()
    expect run_command("shop --status") == says("the supervisor didn't take the request within 5s")
    expect 5s <= Clock.now() - asked < 5100ms

    command = start_command("shop --status")
    wait(4900ms)
    supervisor.signal(:cont)
    expect command.wait_for_exit(1s) == 0 and command.stdout().starts_with("coolant: ")
  })
}

test "what a killed supervisor leaves misleads neither a command nor the next supervisor" {
  in_shop([coolant], supervisor => {
    wait(1s)
    supervisor.signal(:kill)
    wait(100ms)
    expect status() == "no supervisor is running; coolant: down"
    _ = start_command("shop")
    wait(1s)
    expect status() == "coolant: running"
  })
}

test "a supervisor that can't make its socket says so, and supervises" {
  in_shop([coolant], first => {
    first.signal(:kill)
    write_file("shop/socket/in the way", "")
    supervisor = start_command("shop")
    wait(1s)
    expect run_command("shop --status").exit_code == 2
    expect supervisor.stderr().contains("commands won't work")
    expect supervisor.stdout().contains("coolant: sending heartbeats")
    supervisor.signal(:term)
    expect supervisor.wait_for_exit(1s) == 0
  })
}
