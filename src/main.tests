// Which files the real main accepts, and what it says of the others.
import exec
import server/scenarios { CommandResult, run_command, write_file }
import ./scenes { in_shop, prints }
import ./scripts { chain_file, in_scripted_shop, shop_file }

with scenarios

test "--check prints the starting order" {
  in_scripted_shop(() => {
    expect run_command("shop --check")
      == CommandResult { stdout: "coolant\ndust\nsaw, after coolant, dust\n" }
  })
}

test "a missing or wrong file is reported" {
  in_scripted_shop(() => {
    expect run_command("yard") == CommandResult {
      exit_code: 2,
      stderr: "supervisor: yard/processes.json: no such file or folder\n",
    }

    write_file("shop/processes.json", shop_file.replace("[]", `["saw"]`))
    expect run_command("shop") == CommandResult {
      exit_code: 2,
      stderr: "supervisor: processes.json: the dependencies form a cycle: saw -> coolant -> saw\n",
    }
  })
}

test "--check gives what each process needs through others too" {
  file = `
    {"processes": [
      {"name": "feed", "command": ["./feed"], "depends_on": ["saw"]},
      {"name": "saw", "command": ["./saw"], "depends_on": ["dust"]},
      {"name": "coolant", "command": ["./pump"], "depends_on": []},
      {"name": "dust", "command": ["./monitor"], "depends_on": ["coolant"]}
    ]}
    `

  in_shop(file, () => {
    expect run_command("shop --check") == prints([
      "coolant",
      "dust, after coolant",
      "saw, after coolant, dust",
      "feed, after coolant, dust, saw",
    ])
  })
}

test "a cycle, a misspelled dependency or a missing list is refused, by a command too" {
  (right, wrong, named) = each(
    ("[]", `["saw"]`, "cycle"),
    (`"coolant", "dust"`, `"coolnt", "dust"`, "coolnt"),
    (`, "depends_on": ["coolant", "dust"]`, "", "depends_on"),
  )

  in_shop(chain_file.replace(right, wrong), () => {
    refusal = run_command("shop")
    expect refusal.exit_code == 2 and refusal.stdout == "" and refusal.stderr.contains(named)
    expect refusal.stderr.starts_with("supervisor: processes.json: ")
    expect run_command("shop --status") == refusal
    expect run_command("shop --hold saw").stderr
      == refusal.stderr.replace("supervisor: ", "supervisor: the hold of saw failed: ")
  })
}

// Writes the chain, in which the process of this name has some more fields.
fn write_chain(name: Str, fields: Str) {
  name_field = "\"name\": \"{name}\""
  write_file("shop/processes.json", chain_file.replace(name_field, "{name_field}, {fields}"))
}

test "a grace period that's over 60 seconds or negative is refused, and nothing starts" {
  name = each("coolant", "dust", "saw")
  (seconds, reason) =
    each(("60.001", "60 seconds"), ("61", "60 seconds"), ("90", "60 seconds"), ("-1", "negative"))
  in_scripted_shop(() => {
    write_chain(name, `"grace_period": ` + seconds)
    for arguments in ["shop --check", "shop"] {
      refusal = run_command(arguments)
      expect refusal.exit_code == 2 and refusal.stdout == "" and Exec.calls.is_empty()
      expect refusal.stderr.contains("grace_period") and refusal.stderr.contains(reason)
    }
  })
}

test "a grace period may be 0 or 60 seconds, and the other times have no limit" {
  fields = each(
    `"grace_period": 60`,
    `"grace_period": 0, "startup_timeout": 120, "heartbeat_timeout": 90, `
      + `"restart_delay": 600, "restart_window": 86400`,
  )
  in_scripted_shop(() => {
    write_chain("saw", fields)
    expect run_command("shop --check")
      == CommandResult { stdout: "coolant\ndust, after coolant\nsaw, after coolant, dust\n" }
  })
}
