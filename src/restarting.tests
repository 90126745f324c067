// `--restart` with a supervisor running, judged by what its children saw.
import server/scenarios { run_command, set_disk_fault, start_command, wait }
import ./plan { Entry }
import ./scenes {
  coolant, dust, expect_nothing_restarted, history, in_running_shop, prints, saw, says, status_line,
  tenths,
}
import ./stand_ins { FakeFloor, Floor, Life, steady }

with scenarios, Floor = FakeFloor.new()

test "a restart stops the saw and then the pump, and returns at the new pump's first heartbeat" {
  Floor.add_life("saw", Life { ..steady, stops_after: 500ms })
  in_running_shop(
    [saw, coolant, dust].map(entry => Entry { ..entry, max_restarts: 0 }),
    supervisor => {
      wait(2s)
      asked = Clock.now()
      restart = start_command("shop --restart coolant")
      wait(1s)
      expect status_line() == "coolant: down; dust: running; saw: down, waiting for coolant"
      expect restart.wait_for_exit(1s) == 0 and tenths(Clock.now() - asked) == 1700ms
      expect restart.stdout() == "coolant: restarted\n" and restart.stderr() == ""
      wait(10s)
      expect status_line() == "coolant: running; dust: running; saw: running"
      expect history() == [
        "coolant at 0s, told at 2.5s, stopped at 2.5s",
        "dust at 0s",
        "saw at 200ms, told at 2s, stopped at 2.5s",
        "coolant at 3.5s",
        "saw at 3.7s",
      ]

      for line in [
        "coolant: restarting",
        "saw: stopping, because coolant is being restarted",
        "coolant: stopping, because coolant is being restarted",
      ] {
        expect supervisor.stdout().count(" {line}\n") == 1
      }

      expect scenarios.read_file("shop/holds.json") is none
    },
  )
}

test "a stubborn saw is restarted once it's killed, and a second restart is refused meanwhile" {
  Floor.add_life("saw", Life { ..steady, stops_after: none })
  in_running_shop([Entry { ..saw, grace_period: 8s }, coolant, dust], supervisor => {
    wait(1s)
    restart = start_command("shop --restart saw")
    wait(1s)
    expect status_line() == "coolant: running; dust: running; saw: stopping"
    expect run_command("shop --restart saw")
      == says("the restart of saw failed: it's already being restarted")
    wait(8s)
    expect restart.exit_code() is none and restart.wait_for_exit(300ms) == 0
    wait(10s)
    expect history()[2..] == ["saw at 200ms, told at 1s, killed at 9s", "saw at 10s"]
    expect supervisor.stdout().count(" saw: restarting\n") == 1
  })
}

test "a new copy that exits fails the restart, and has failed as usual" {
  exits = Life { beats: [], crashes_after: 100ms }
  for life in [steady, exits, Life { beats: [200ms], crashes_after: 1s }] {
    Floor.add_life("coolant", life)
  }

  in_running_shop([saw, Entry { ..coolant, max_restarts: 1 }, dust], _ => {
    wait(1s)
    expect run_command("shop --restart coolant") == says(
      "the restart of coolant failed: its new copy exited or went quiet before its first heartbeat"
    )
    wait(10s)
    expect history()[3..]
      == ["coolant at 2s", "coolant at 3.1s", "saw at 3.3s, told at 4.3s, stopped at 4.3s"]

    // That took its one restart, so its next failure was its last.
    expect status_line() == "coolant: given up; dust: running; saw: down, waiting for coolant"
  })
}

test "a restart neither uses up restarts nor forgets them" {
  brief = Life { beats: [200ms], crashes_after: 1s }
  for life in [brief, steady, brief] { Floor.add_life("coolant", life) }
  in_running_shop([saw, Entry { ..coolant, max_restarts: 1 }, dust], _ => {
    wait(5s)
    expect run_command("shop --restart coolant") == prints(["coolant: restarted"])
    wait(5s)
    expect status_line() == "coolant: given up; dust: running; saw: down, waiting for coolant"
    expect run_command("shop --restart coolant")
      == says("the restart of coolant failed: it has failed, and has no restarts left")
    expect run_command("shop --restart saw")
      == says("the restart of saw failed: it would have to wait for coolant")
    expect Floor.runs().count(run => run.name == "coolant") == 3
  })
}

test "a restart outlasts its command, but not a shutdown" {
  is_shut_down = each(true, false)
  Floor.add_life("saw", Life { ..steady, stops_after: 2s })
  in_running_shop([saw, coolant, dust], supervisor => {
    wait(1s)
    restart = start_command("shop --restart coolant")
    wait(1s)
    if is_shut_down {
      supervisor.signal(:term)
      expect restart.wait_for_exit(100ms) == 2 and restart.stdout() == ""
      refusal = says("the restart of coolant failed: the supervisor is shutting down")
      expect restart.stderr() == refusal.stderr and run_command("shop --restart coolant") == refusal
      expect supervisor.wait_for_exit(2s) == 0 and Floor.runs().size == 3
    } else {
      restart.signal(:kill)
      wait(5s)
      expect history()[3..] == ["coolant at 4s", "saw at 4.2s"]
      expect run_command("shop --restart coolant") == prints(["coolant: restarted"])
    }
  })
}

test "a restart is answered even if a shutdown finds nothing to stop" {
  in_running_shop([coolant], supervisor => {
    wait(1s)
    restart = start_command("shop --restart coolant")
    wait(500ms)
    supervisor.signal(:term)
    expect restart.wait_for_exit(100ms) == 2 and restart.stderr().contains("shutting down")
    expect supervisor.wait_for_exit(100ms) == 0 and Floor.runs().size == 1
  })
}

test "a restart needs no room on the disk" {
  in_running_shop([coolant], _ => {
    wait(1s)
    set_disk_fault(:full, optional: true)
    expect run_command("shop --restart coolant") == prints(["coolant: restarted"])
  })
}

test "a restart that a suspended supervisor didn't take never takes effect" {
  in_running_shop([Entry { ..coolant, heartbeat_timeout: 1m }], supervisor => {
    wait(1s)
    supervisor.signal(:stop)
    expect run_command("shop --restart coolant")
      == says("the restart of coolant failed: the supervisor didn't take the request within 5s")
    supervisor.signal(:cont)
    expect_nothing_restarted(supervisor)
  })
}
