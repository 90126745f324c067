// Which files the real main accepts, and what it says of the others.
import exec
import server/scenarios { CommandResult, run_command, write_file }
import ./scripts { chain_file, in_scripted_shop, shop_file }

with scenarios

test "--check prints the starting order" {
  in_scripted_shop(() => {
    expect run_command("shop --check")
      == CommandResult { stdout: "coolant\ndust\nsaw, after coolant, dust\n" }
  })
}

test "a missing or wrong file is reported" {
  in_scripted_shop(() => {
    expect run_command("yard") == CommandResult {
      exit_code: 2,
      stderr: "supervisor: yard/processes.json: no such file or folder\n",
    }

    write_file("shop/processes.json", shop_file.replace("[]", `["saw"]`))
    expect run_command("shop") == CommandResult {
      exit_code: 2,
      stderr: "supervisor: processes.json: the dependencies form a cycle: saw -> coolant -> saw\n",
    }
  })
}

// Writes the chain, in which the process of this name has some more fields.
fn write_chain(name: Str, fields: Str) {
  name_field = "\"name\": \"{name}\""
  write_file("shop/processes.json", chain_file.replace(name_field, "{name_field}, {fields}"))
}

test "a grace period that's over 60 seconds or negative is refused, and nothing starts" {
  name = each("coolant", "dust", "saw")
  (seconds, reason) =
    each(("60.001", "60 seconds"), ("61", "60 seconds"), ("90", "60 seconds"), ("-1", "negative"))
  in_scripted_shop(() => {
    write_chain(name, `"grace_period": ` + seconds)
    for arguments in ["shop --check", "shop"] {
      refusal = run_command(arguments)
      expect refusal.exit_code == 2 and refusal.stdout == "" and Exec.calls.is_empty()
      expect refusal.stderr.contains("grace_period") and refusal.stderr.contains(reason)
    }
  })
}

test "a grace period may be 0 or 60 seconds, and the other times have no limit" {
  fields = each(
    `"grace_period": 60`,
    `"grace_period": 0, "startup_timeout": 120, "heartbeat_timeout": 90, `
      + `"restart_delay": 600, "restart_window": 86400`,
  )
  in_scripted_shop(() => {
    write_chain("saw", fields)
    expect run_command("shop --check")
      == CommandResult { stdout: "coolant\ndust, after coolant\nsaw, after coolant, dust\n" }
  })
}
