// `--hold` with a supervisor running, judged by what its children saw.
import server/scenarios { run_command, set_disk_fault, start_command, wait }
import ./plan { Entry }
import ./scenes { coolant, dust, history, in_running_shop, prints, saw, says, status_line, tenths }
import ./stand_ins { FakeFloor, Floor, Life, steady }

with scenarios, Floor = FakeFloor.new()

test "a hold stops the saw and then the pump, and returns once both have gone" {
  Floor.add_life("saw", Life { ..steady, stops_after: 500ms })
  Floor.add_life("coolant", Life { ..steady, stops_after: 300ms })
  in_running_shop(
    [saw, coolant, dust].map(entry => Entry { ..entry, max_restarts: 0 }),
    supervisor => {
      wait(2s)
      asked = Clock.now()
      expect run_command("shop --hold coolant") == prints(["coolant: held"])
      expect tenths(Clock.now() - asked) == 800ms
      expect run_command("shop --hold coolant") == prints(["coolant: held"])
      wait(10s)
      expect status_line() == "coolant: down, held; dust: running; saw: down, waiting for coolant"
      expect history() == [
        "coolant at 0s, told at 2.5s, stopped at 2.8s",
        "dust at 0s",
        "saw at 200ms, told at 2s, stopped at 2.5s",
      ]

      for line in [
        "coolant: held",
        "saw: stopping, because coolant is held",
        "coolant: stopping, because coolant is held",
      ] {
        expect supervisor.stdout().count(" {line}\n") == 1
      }

      expect run_command("shop --release coolant") == prints(["coolant: released"])
      wait(1s)
      expect history()[3..] == ["coolant at 12.8s", "saw at 13s"]
      expect supervisor.stdout().count(" coolant: released\n") == 1
    },
  )
}

test "a stubborn saw's hold succeeds once it's killed, and outlasts the supervisor" {
  Floor.add_life("saw", Life { ..steady, stops_after: none })
  in_running_shop([Entry { ..saw, grace_period: 8s }, coolant, dust], first => {
    wait(1s)
    hold = start_command("shop --hold saw")
    wait(1s)
    expect status_line() == "coolant: running; dust: running; saw: stopping, held"
    expect run_command("shop --release saw") == says("the release of saw failed: saw has yet to go")
    wait(6900ms)
    expect hold.exit_code() is none and hold.wait_for_exit(200ms) == 0
    expect history()[2] == "saw at 200ms, told at 1s, killed at 9s"

    first.signal(:kill)
    wait(1s)
    second = start_command("shop")
    wait(1m)
    expect second.stdout().contains(" saw: held\n")
    expect status_line() == "coolant: running; dust: running; saw: down, held"
    expect run_command("shop --release saw") == prints(["saw: released"])
    expect status_line() == "coolant: running; dust: running; saw: starting"
    second.signal(:kill)
    wait(1s)
    expect not status_line().contains("held")
  })
}

test "a failure during a hold stops the saw at once, without waiting for the feed" {
  Floor.add_life("feed", Life { ..steady, stops_after: none })
  Floor.add_life("dust", Life { beats: List.filled(14, 200ms), crashes_after: 200ms })
  feed = Entry { name: "feed", command: ["feed"], depends_on: ["saw"], grace_period: 5s }
  in_running_shop([saw, coolant, dust, feed], _ => {
    wait(2s)
    expect run_command("shop --hold coolant") == prints(["coolant: held"])
    expect history()[..4] == [
      "coolant at 0s, told at 7s, stopped at 7s",
      "dust at 0s",
      "saw at 200ms, told at 3s, stopped at 3s",
      "feed at 400ms, told at 2s, killed at 7s",
    ]
  })
}

test "a hold that can't be saved takes effect but fails, and a later one saves it" {
  in_running_shop([saw, coolant, dust], supervisor => {
    wait(1s)
    set_disk_fault(:full)
    failure = run_command("shop --hold saw")
    expect failure.exit_code == 2 and failure.stdout == ""
    expect failure.stderr.contains(
      "the hold of saw failed: it's in effect, but it couldn't be saved"
    )
    expect status_line() == "coolant: running; dust: running; saw: down, held"

    set_disk_fault(:ok)
    expect run_command("shop --hold dust") == prints(["dust: held"])
    supervisor.signal(:kill)
    wait(1s)
    expect status_line()
      == "no supervisor is running; coolant: down; dust: down, held; saw: down, held"
  })
}

test "a slow save delays no stop, and the exit waits for it" {
  in_running_shop([saw, coolant, dust], supervisor => {
    wait(1s)
    set_disk_fault(:slow(10s))
    command = start_command("shop --hold saw")
    wait(1s)
    supervisor.signal(:term)
    wait(8s)
    expect command.exit_code() is none and supervisor.exit_code() is none
    expect history() == [
      "coolant at 0s, told at 2s, stopped at 2s",
      "dust at 0s, told at 2s, stopped at 2s",
      "saw at 200ms, told at 1s, stopped at 1s",
    ]

    expect command.wait_for_exit(1m) == 0 and supervisor.wait_for_exit(1s) == 0
    expect status_line() == "no supervisor is running; coolant: down; dust: down; saw: down, held"
  })
}

test "a hold succeeds at whatever moment of a shutdown it comes" {
  delay = 1ms * each(0..25)
  in_running_shop([saw, coolant, dust], supervisor => {
    wait(1s)
    supervisor.signal(:term)
    wait(delay)
    expect run_command("shop --hold dust") == prints(["dust: held"])
    expect supervisor.wait_for_exit(1s) == 0 and status_line().contains("dust: down, held")
  })
}
