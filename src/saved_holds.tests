// What a supervisor makes of the saved holds as it starts.
import json
import server/scenarios { CommandResult, run_command, start_command, wait, write_file }
import ./scripts { chain_file, in_scripted_shop, log_of }

with scenarios

test "a saved hold keeps a process and its dependents down" {
  in_scripted_shop(() => {
    write_file("shop/holds.json", `{"held": ["dust"]}`)
    supervisor = start_command("shop")
    wait(1m)
    expect log_of(supervisor)
      == ["0s dust: held", "0s coolant: starting", "1s coolant: sending heartbeats"]
  })
}

test "a supervisor that can't read its saved holds starts nothing" {
  damaged = each("", `{}`, `{"held": ["saw"`, `{"held": null}`, `{"held": [], "more": ["saw"]}`)
  in_scripted_shop(() => {
    write_file("shop/holds.json", damaged)
    refusal = run_command("shop")
    expect refusal.exit_code == 2 and refusal.stdout == "" and Exec.calls.is_empty()
    expect refusal.stderr.starts_with("supervisor: can't read the saved holds: holds.json: ")
    expect run_command("shop --check") == refusal
  })
}

test "a held saw that's renamed doesn't start, until its old name is released" {
  in_scripted_shop(() => {
    write_file("shop/holds.json", `{"held": ["saw"]}`)
    write_file("shop/processes.json", chain_file.replace(`"saw"`, `"bridge"`))
    for arguments in ["shop", "shop --check"] {
      refusal = start_command(arguments)
      expect refusal.wait_for_exit(1s) == 2 and refusal.stdout() == "" and Exec.calls.is_empty()
      expect refusal.stderr()
        == "supervisor: held, but not in processes.json: saw. If it was renamed, --hold the new name. Then --release the old one\n"
    }

    expect run_command("shop --hold bridge") == CommandResult { stdout: "bridge: held\n" }
    expect run_command("shop --status").stdout.lines() == [
      "no supervisor is running",
      "coolant: down",
      "dust: down, waiting for coolant",
      "bridge: down, held",
      "saw: held, but not in processes.json",
    ]

    expect run_command("shop --release saw") == CommandResult { stdout: "saw: released\n" }
    expect run_command("shop --release saw") == CommandResult {
      exit_code: 2,
      stderr: "supervisor: the release of saw failed: no process has that name\n",
    }

    expect run_command("shop --check")
      == CommandResult { stdout: "coolant\ndust, after coolant\nbridge, after coolant, dust\n" }

    write_file("shop/holds.json", `{"held": ["saw", "dust", "Wire"]}`)
    expect run_command("shop --status").stdout.lines() == [
      "no supervisor is running",
      "coolant: down",
      "dust: down, held",
      "bridge: down, waiting for coolant, dust",
      "Wire: held, but not in processes.json",
      "saw: held, but not in processes.json",
    ]
  })
}

test "the refusal has every held name that's missing, however many there are" {
  names = List.filled_by(500, number => "wire saw {number.zero_pad(3)}")
  in_scripted_shop(() => {
    write_file("shop/holds.json", `{"held": ` + json.encode(names.reversed() + ["saw"]) + "}")
    refusal = run_command("shop")
    expect refusal.exit_code == 2 and refusal.stderr.contains(": {names.join(", ")}. If it")
    expect run_command("shop --check") == refusal and Exec.calls.is_empty()
  })
}
