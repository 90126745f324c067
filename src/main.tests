// These tests run the real main on a simulated machine.
import server/scenarios { CommandResult, run_command, write_file }

const shop = `
  {"processes": [
    {"name": "saw", "command": ["saw"], "depends_on": ["coolant", "dust"]},
    {"name": "coolant", "command": ["coolant"], "depends_on": []},
    {"name": "dust", "command": ["dust"], "depends_on": []}
  ]}
  `

fn in_shop(scene: fn()) {
  scenarios.run(main, autostart: false, files: [("shop/processes.json", shop)], scene)
}

test "the starting order is printed" with scenarios {
  in_shop(() => {
    expect run_command("shop")
      == CommandResult { stdout: "coolant\ndust\nsaw, after coolant, dust\n" }
  })
}

test "a missing or wrong file is reported" with scenarios {
  in_shop(() => {
    expect run_command("yard") == CommandResult {
      exit_code: 2,
      stderr: "supervisor: yard/processes.json: no such file or folder\n",
    }

    write_file("shop/processes.json", shop.replace("[]", `["saw"]`))
    expect run_command("shop") == CommandResult {
      exit_code: 2,
      stderr: "supervisor: processes.json: the dependencies form a cycle: saw -> coolant -> saw\n",
    }
  })
}
