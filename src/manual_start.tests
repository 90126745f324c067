// A process that has `manual_start` starts only on its own release.
import server/scenarios { run_command, start_command, wait, write_file }
import ./plan { Entry }
import ./scenes {
  coolant, dust, history, in_running_shop, messages_after, prints, saw, says, status_line,
}
import ./scripts { beats, in_scripted_shop, log_of, shop_file, started_names }
import ./stand_ins { FakeFloor, Floor, Life, steady }

with scenarios, Floor = FakeFloor.new()

fn make_saw_manual() {
  write_file("shop/processes.json", shop_file.replace(`["saw"]`, `["saw"], "manual_start": true`))
}

test "a manual saw is held from the start, and --check doesn't show it" {
  in_scripted_shop(() => {
    make_saw_manual()
    expect run_command("shop --check").stdout == "coolant\ndust\nsaw, after coolant, dust\n"
    supervisor = start_command("shop")
    wait(1m)
    expect log_of(supervisor)[0] == "0s saw: held" and started_names() == ["coolant", "dust"]
  })
}

test "a manual saw starts on its release, and not when the pump comes back" {
  slow_start = Life { beats: [2s] + steady.beats }
  Floor.add_life("coolant", Life { beats: [2s, 1s], crashes_after: 1s })
  Floor.add_life("coolant", slow_start)
  in_running_shop([Entry { ..saw, manual_start: true }, coolant, dust], supervisor => {
    wait(1s)
    expect run_command("shop --release saw")
      == says("the release of saw failed: it can't start at once, since it's waiting for coolant")
    wait(2s)
    expect status_line() == "coolant: running; dust: running; saw: down, held"
    expect run_command("shop --release saw") == prints(["saw: released"])
    wait(1m)
    expect status_line() == "coolant: running; dust: running; saw: down, held"
    expect history()[2..] == ["saw at 3s, told at 4s, stopped at 4s", "coolant at 5s"]
    expect supervisor.stdout().count(" saw: held\n") == 2
  })
}

test "the log says that it's held again straight after the line that says why" {
  (name, crashes_after, expected): (Str, Duration?, List<Text>) = each(
    ("saw", 500ms, ["saw: exited with code 3", "saw: held"]),
    (
      "saw",
      none,
      [
        "saw: went quiet: no heartbeat came in time",
        "saw: held",
        "saw: stopping, because it went quiet",
      ],
    ),
    (
      "coolant",
      1500ms,
      [
        "coolant: exited with code 3",
        "saw: stopping, because it depends on coolant, which failed",
        "saw: held",
      ],
    ),
  )

  Floor.add_life(name, Life { beats: [200ms], crashes_after })
  in_running_shop([Entry { ..saw, manual_start: true }, coolant, dust], supervisor => {
    wait(1s)
    _ = run_command("shop --release saw")
    wait(3s)
    expect messages_after(supervisor, "saw: sending heartbeats")[..expected.size] == expected
    expect supervisor.stdout().count(" saw: held\n") == 2
  })
}
