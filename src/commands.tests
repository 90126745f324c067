// These tests run the real main's commands when there's no supervisor.
import server/scenarios {
  CommandResult, check_all_or_nothing, check_concurrent, read_file, run_command, set_disk_fault,
  start_command, wait, write_file,
}
import ./scenes { in_shop, prints, says }

const chain = `
  {"processes": [
    {"name": "saw", "command": ["./saw"], "depends_on": ["dust"]},
    {"name": "coolant", "command": ["./pump"], "depends_on": []},
    {"name": "dust", "command": ["./monitor"], "depends_on": ["coolant"]}
  ]}
  `

with scenarios

test "holds and releases work on the saved holds" {
  in_shop(chain, () => {
    for _ in 0..2 {
      expect run_command("shop --hold dust") == prints(["dust: held"])
    }

    expect run_command("shop --status") == prints([
      "no supervisor is running",
      "coolant: down",
      "dust: down, held",
      "saw: down, waiting for coolant, dust",
    ])

    expect run_command("shop --release saw") == says("the release of saw failed: it isn't held")
    expect run_command("shop --release dust") == prints(["dust: released"])
    expect run_command("shop --status") == prints([
      "no supervisor is running",
      "coolant: down",
      "dust: down, waiting for coolant",
      "saw: down, waiting for coolant, dust",
    ])
  })
}

test "a release leaves a dependent's saved hold" {
  in_shop(chain, () => {
    write_file("shop/holds.json", `{"held": ["saw", "coolant"]}`)
    expect run_command("shop --release coolant") == prints(["coolant: released"])
    expect run_command("shop --status") == prints([
      "no supervisor is running",
      "coolant: down",
      "dust: down, waiting for coolant",
      "saw: down, held",
    ])
  })
}

test "a manual saw is held, and can't be released" {
  in_shop(chain, () => {
    write_file("shop/processes.json", chain.replace(`["dust"]`, `["dust"], "manual_start": true`))
    expect run_command("shop --status") == prints([
      "no supervisor is running",
      "coolant: down",
      "dust: down, waiting for coolant",
      "saw: down, held",
    ])

    expect run_command("shop --release saw")
      == says("the release of saw failed: it can't start at once, because no supervisor is running")
  })
}

test "an unknown name is refused" {
  in_shop(chain, () => {
    expect run_command("shop --hold blade")
      == says("the hold of blade failed: no process has that name")
    expect run_command("shop --release blade")
      == says("the release of blade failed: no process has that name")
    expect run_command("shop --restart blade")
      == says("the restart of blade failed: no process has that name")
  })
}

test "a restart is refused, and changes nothing" {
  in_shop(chain, () => {
    expect run_command("shop --restart coolant")
      == says("the restart of coolant failed: no supervisor is running")
    for arguments in ["shop --restart", "shop --restart dust --hold saw"] {
      refusal = run_command(arguments)
      expect refusal.exit_code == 2 and refusal.stdout == ""
    }

    expect run_command("shop --status") == prints([
      "no supervisor is running",
      "coolant: down",
      "dust: down, waiting for coolant",
      "saw: down, waiting for coolant, dust",
    ])
  })
}

test "any two options together are refused" {
  first = each("--check", "--status", "--hold saw", "--release saw", "--restart saw")
  second = each(
    if first == "--check" { "--status" } else { "--check" },
    "--hold dust",
    "--release dust",
    "--restart dust",
  )
  in_shop(chain, () => {
    refusal = run_command("shop {first} {second}")
    expect refusal.exit_code == 2 and refusal.stdout == "" and refusal.stderr != ""
    expect read_file("shop/holds.json") is none
  })
}

test "a broken file fails each command, and is left as it is" {
  file = each("processes.json", "holds.json")
  option = each("--status", "--hold saw", "--release saw")
  in_shop(chain, () => {
    write_file("shop/{file}", "[")
    refusal = run_command("shop {option}")
    expect refusal.exit_code == 2 and refusal.stdout == "" and refusal.stderr.contains(file)
    expect read_file("shop/{file}") == "["
  })
}

test "a hold outlasts its name's absence from the file" {
  in_shop(chain, () => {
    _ = run_command("shop --hold saw")
    write_file("shop/processes.json", chain.replace(`"saw"`, `"lathe"`))
    for option in ["--hold", "--release"] {
      expect run_command("shop {option} lathe").exit_code == 0
    }

    write_file("shop/processes.json", chain)
    expect run_command("shop --status").stdout.ends_with("saw: down, held\n")
  })
}

test "a release that can't be saved changes nothing, wherever the disk fails" {
  fault: scenarios.DiskFault = each(:full, :error_after(each(0..4)))
  in_shop(chain, () => {
    _ = run_command("shop --hold saw")
    set_disk_fault(fault)
    refusal = run_command("shop --release saw")
    expect refusal.exit_code == 2 and refusal.stdout == "" and refusal.stderr.contains("saw")
    set_disk_fault(:ok)
    expect run_command("shop --status").stdout.ends_with("saw: down, held\n")
  })
}

test "a change that's interrupted is whole or not there" {
  set_time_limit(120s)
  option = each("--hold dust", "--release saw")
  in_shop(chain, () => {
    _ = run_command("shop --hold saw")
    check_all_or_nothing("shop {option}", reads: ["shop --status"])
  })
}

test "two commands at once lose nothing" {
  second = each("--hold dust", "--hold saw", "--release saw")
  in_shop(chain, () => {
    _ = run_command("shop --hold saw")
    check_concurrent("shop --release saw", "shop {second}", reads: ["shop --status"])
  })
}
