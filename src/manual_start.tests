// A process that has `manual_start` starts only on its own release.
import server/scenarios { run_command, start_command, wait, write_file }
import ./scripts { in_scripted_shop, log_of, shop_file, started_names }

with scenarios

fn make_saw_manual() {
  write_file("shop/processes.json", shop_file.replace(`["saw"]`, `["saw"], "manual_start": true`))
}

test "a manual saw is held from the start, and --check doesn't show it" {
  in_scripted_shop(() => {
    make_saw_manual()
    expect run_command("shop --check").stdout == "coolant\ndust\nsaw, after coolant, dust\n"
    supervisor = start_command("shop")
    wait(1m)
    expect log_of(supervisor)[0] == "0s saw: held" and started_names() == ["coolant", "dust"]
  })
}
