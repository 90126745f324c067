// These tests give commands to the real main while it's running a shop, and judge it by what its
// children saw.
import file_details
import io
import net
import sockets { Credentials, Sockets }
import server/scenarios {
  CommandResult, HostProcess, main_host, run_command, set_disk_fault, start_command, wait,
  write_file,
}
import ./plan { Entry }
import ./protocol { Answer, Greeting, Peer, Verb }
import ./scenes { coolant, dust, file_of, in_running_shop, prints, saw, says, status_line, tenths }
import ./stand_ins { FakeFloor, Floor, Life, steady }

with scenarios, Floor = FakeFloor.new()

// What became of each start, in tenths of a second since the first.
fn history() -> List<Text> {
  runs = Floor.runs()
  runs.map(run => {
    start = "{run.name} at {tenths(run.started - runs[0].started)}"
    told = run.told_to_stop else return start
    "{start}, told at {tenths(told - runs[0].started)}, {run.ending} at {tenths(run.last_seen - runs[0].started)}"
  })
}

test "the status follows the running processes, whatever becomes of the files" {
  Floor.add_life("coolant", Life { beats: [1s] })
  Floor.add_life("saw", Life { ..steady, stops_after: 1s })
  in_running_shop([saw, Entry { ..coolant, max_restarts: 0 }, dust], _ => {
    wait(500ms)
    for file in ["processes.json", "holds.json"] { write_file("shop/{file}", "broken") }
    scenarios.remove_file("shop/lock")
    expect status_line() == "coolant: starting; dust: running; saw: down, waiting for coolant"
    wait(1s)
    expect status_line() == "coolant: running; dust: running; saw: running"
    wait(2s)
    expect status_line() == "coolant: stopping; dust: running; saw: stopping"
    wait(1s)
    expect status_line() == "coolant: given up; dust: running; saw: down, waiting for coolant"
  })
}

test "a suspended supervisor has 5 seconds to come back" {
  in_running_shop([coolant], supervisor => {
    wait(1s)
    supervisor.signal(:stop)
    asked = Clock.now()
    expect run_command("shop --status") == says("the supervisor didn't take the request within 5s")
    expect 5s <= Clock.now() - asked < 5100ms

    command = start_command("shop --status")
    wait(4900ms)
    supervisor.signal(:cont)
    expect command.wait_for_exit(1s) == 0 and command.stdout().starts_with("coolant: ")
  })
}

test "what a killed supervisor leaves misleads neither a command nor the next supervisor" {
  in_running_shop([coolant], supervisor => {
    wait(1s)
    supervisor.signal(:kill)
    wait(100ms)
    expect status_line() == "no supervisor is running; coolant: down"
    _ = start_command("shop")
    wait(1s)
    expect status_line() == "coolant: running"
  })
}

test "a supervisor that can't make its socket says so, and supervises" {
  in_running_shop([coolant], first => {
    first.signal(:kill)
    write_file("shop/socket/in the way", "")
    supervisor = start_command("shop")
    wait(1s)
    expect run_command("shop --status").exit_code == 2
    expect supervisor.stderr().contains("commands won't work")
    expect supervisor.stdout().contains("coolant: sending heartbeats")
    supervisor.signal(:term)
    expect supervisor.wait_for_exit(1s) == 0
  })
}

test "a hold stops the saw and then the pump, and returns once both have gone" {
  Floor.add_life("saw", Life { ..steady, stops_after: 500ms })
  Floor.add_life("coolant", Life { ..steady, stops_after: 300ms })
  in_running_shop(
    [saw, coolant, dust].map(entry => Entry { ..entry, max_restarts: 0 }),
    supervisor => {
      wait(2s)
      asked = Clock.now()
      expect run_command("shop --hold coolant") == prints(["coolant: held"])
      expect tenths(Clock.now() - asked) == 800ms
      expect run_command("shop --hold coolant") == prints(["coolant: held"])
      wait(10s)
      expect status_line() == "coolant: down, held; dust: running; saw: down, waiting for coolant"
      expect history() == [
        "coolant at 0s, told at 2.5s, stopped at 2.8s",
        "dust at 0s",
        "saw at 200ms, told at 2s, stopped at 2.5s",
      ]

      for line in [
        "coolant: held",
        "saw: stopping, because coolant is held",
        "coolant: stopping, because coolant is held",
      ] {
        expect supervisor.stdout().count(" {line}\n") == 1
      }

      expect run_command("shop --release coolant") == prints(["coolant: released"])
      wait(1s)
      expect history()[3..] == ["coolant at 12.8s", "saw at 13s"]
      expect supervisor.stdout().count(" coolant: released\n") == 1
    },
  )
}

test "a failure during a hold stops the saw at once, without waiting for the feed" {
  Floor.add_life("feed", Life { ..steady, stops_after: none })
  Floor.add_life("dust", Life { beats: List.filled(14, 200ms), crashes_after: 200ms })
  feed = Entry { name: "feed", command: ["feed"], depends_on: ["saw"], grace_period: 5s }
  in_running_shop([saw, coolant, dust, feed], _ => {
    wait(2s)
    expect run_command("shop --hold coolant") == prints(["coolant: held"])
    expect history()[..4] == [
      "coolant at 0s, told at 7s, stopped at 7s",
      "dust at 0s",
      "saw at 200ms, told at 3s, stopped at 3s",
      "feed at 400ms, told at 2s, killed at 7s",
    ]
  })
}

test "a hold that can't be saved takes effect but fails, and a later one saves it" {
  in_running_shop([saw, coolant, dust], supervisor => {
    wait(1s)
    set_disk_fault(:full)
    failure = run_command("shop --hold saw")
    expect failure.exit_code == 2 and failure.stdout == ""
    expect failure.stderr.contains(
      "the hold of saw failed: it's in effect, but it couldn't be saved"
    )
    expect status_line() == "coolant: running; dust: running; saw: down, held"

    set_disk_fault(:ok)
    expect run_command("shop --hold dust") == prints(["dust: held"])
    supervisor.signal(:kill)
    wait(1s)
    expect status_line()
      == "no supervisor is running; coolant: down; dust: down, held; saw: down, held"
  })
}

test "a slow save delays no stop, and the exit waits for it" {
  in_running_shop([saw, coolant, dust], supervisor => {
    wait(1s)
    set_disk_fault(:slow(10s))
    command = start_command("shop --hold saw")
    wait(1s)
    supervisor.signal(:term)
    wait(8s)
    expect command.exit_code() is none and supervisor.exit_code() is none
    expect history() == [
      "coolant at 0s, told at 2s, stopped at 2s",
      "dust at 0s, told at 2s, stopped at 2s",
      "saw at 200ms, told at 1s, stopped at 1s",
    ]

    expect command.wait_for_exit(1m) == 0 and supervisor.wait_for_exit(1s) == 0
    expect status_line() == "no supervisor is running; coolant: down; dust: down; saw: down, held"
  })
}

fn be_another_user() {
  Sockets.peer_credentials.answer_next(:known(Credentials { process: 9, user: 1000, group: 1000 }))
}

// Sends a request as no real command would, with no pass.
fn ask_directly(verb: Verb, id: Size) -> Answer? {
  main_host().run_function(() => {
    var peer = Peer.new(net.connect_at("shop/socket"), 1000)
    expect peer.receive<Greeting>() is not none
    peer.ask(verb, id, Clock.monotonic() + 5s)
  })
}

test "another user has to write to the folder to hold or release" {
  refusal = Answer.failed("only a user who may write to the folder can do that")
  in_running_shop([coolant], _ => {
    wait(1s)
    be_another_user()
    expect ask_directly(:hold, id: 0) == refusal
    be_another_user()
    expect status_line() == "coolant: running"
    be_another_user()
    expect run_command("shop --hold coolant") == prints(["coolant: held"])
    be_another_user()
    expect ask_directly(:release, id: 0) == refusal
    expect status_line() == "coolant: down, held"
    be_another_user()
    expect run_command("shop --release coolant") == prints(["coolant: released"])
    expect main_host().run_function(() => io.list_names("shop"))
      == ["holds.json", "lock", "processes.json", "socket"]
  })
}

test "only the running supervisor's names are known" {
  in_running_shop([coolant], _ => {
    wait(1s)
    write_file("shop/processes.json", file_of([dust]))
    expect run_command("shop --hold dust")
      == says("the hold of dust failed: no process has that name")
    expect ask_directly(:hold, id: 1) == :failed("there's no such process")
    expect run_command("shop --hold coolant") == prints(["coolant: held"])
  })
}

test "a stubborn saw's hold succeeds once it's killed, and outlasts the supervisor" {
  Floor.add_life("saw", Life { ..steady, stops_after: none })
  in_running_shop([Entry { ..saw, grace_period: 8s }, coolant, dust], first => {
    wait(1s)
    hold = start_command("shop --hold saw")
    wait(1s)
    expect status_line() == "coolant: running; dust: running; saw: stopping, held"
    expect run_command("shop --release saw") == says("the release of saw failed: saw has yet to go")
    wait(6900ms)
    expect hold.exit_code() is none and hold.wait_for_exit(200ms) == 0
    expect history()[2] == "saw at 200ms, told at 1s, killed at 9s"

    first.signal(:kill)
    wait(1s)
    second = start_command("shop")
    wait(1m)
    expect second.stdout().contains(" saw: held\n")
    expect status_line() == "coolant: running; dust: running; saw: down, held"
    expect run_command("shop --release saw") == prints(["saw: released"])
    expect status_line() == "coolant: running; dust: running; saw: starting"
    second.signal(:kill)
    wait(1s)
    expect not status_line().contains("held")
  })
}

test "a release ends a give-up, and the exit code forgets it" {
  for _ in 0..3 {
    Floor.add_life("coolant", Life { beats: [200ms], crashes_after: 1s })
  }

  in_running_shop([saw, Entry { ..coolant, max_restarts: 1 }, dust], supervisor => {
    wait(10s)
    expect status_line() == "coolant: given up; dust: running; saw: down, waiting for coolant"
    expect run_command("shop --release saw")
      == says("the release of saw failed: it's neither held nor given up on")
    expect run_command("shop --release coolant") == prints(["coolant: released"])
    for time in [800ms, 5s] {
      wait(time)
      expect status_line() == "coolant: running; dust: running; saw: running"
    }

    expect Floor.runs().count(run => run.name == "coolant") == 4
    supervisor.signal(:term)
    expect supervisor.wait_for_exit(1s) == 0
  })
}

test "a manual saw starts on its release, and not when the pump comes back" {
  slow_start = Life { beats: [2s] + steady.beats }
  Floor.add_life("coolant", Life { beats: [2s, 1s], crashes_after: 1s })
  Floor.add_life("coolant", slow_start)
  in_running_shop([Entry { ..saw, manual_start: true }, coolant, dust], supervisor => {
    wait(1s)
    expect run_command("shop --release saw")
      == says("the release of saw failed: it can't start at once, since it's waiting for coolant")
    wait(2s)
    expect status_line() == "coolant: running; dust: running; saw: down, held"
    expect run_command("shop --release saw") == prints(["saw: released"])
    wait(1m)
    expect status_line() == "coolant: running; dust: running; saw: down, held"
    expect history()[2..] == ["saw at 3s, told at 4s, stopped at 4s", "coolant at 5s"]
    expect supervisor.stdout().count(" saw: held\n") == 2
  })
}

// Checks that the saw is held now, and would be for the next supervisor.
fn expect_saw_still_held(supervisor: HostProcess) {
  wait(1m)
  expect not supervisor.stdout().contains("released")
  expect Floor.runs().count(run => run.name == "saw") <= 1
  supervisor.signal(:kill)
  wait(1s)
  expect status_line().ends_with("saw: down, held")
}

test "a release that a suspended supervisor didn't take never takes effect" {
  in_running_shop([saw, coolant, dust], supervisor => {
    wait(1s)
    _ = run_command("shop --hold saw")
    supervisor.signal(:stop)
    expect run_command("shop --release saw")
      == says("the release of saw failed: the supervisor didn't take the request within 5s")
    supervisor.signal(:cont)
    expect_saw_still_held(supervisor)
  })
}

test "a release that can't be saved changes nothing, wherever the disk fails" {
  fault: scenarios.DiskFault = each(:full, :error_after(each(0..4)))
  in_running_shop([saw, coolant, dust], supervisor => {
    wait(1s)
    _ = run_command("shop --hold saw")
    set_disk_fault(fault)
    refusal = run_command("shop --release saw")
    expect refusal.exit_code == 2 and refusal.stderr.contains("saw failed: it couldn't be saved")
    set_disk_fault(:ok)
    expect_saw_still_held(supervisor)
  })
}

test "a release that's being saved is undone by a shutdown, a hold or its command's end" {
  event = each("shutdown", "hold", "interrupt")
  in_running_shop([saw, coolant, dust], supervisor => {
    wait(1s)
    _ = run_command("shop --hold saw")
    set_disk_fault(:slow(500ms))
    release = start_command("shop --release saw")
    wait(200ms)
    match event {
      "shutdown" => supervisor.signal(:term)
      "hold" => expect run_command("shop --hold saw") == prints(["saw: held"])
      else => release.signal(:int)
    }

    expect release.wait_for_exit(1m) == if event == "interrupt" { 130 } else { 2 }
    expect_saw_still_held(supervisor)
  })
}

test "a hold succeeds at whatever moment of a shutdown it comes" {
  delay = 1ms * each(0..25)
  in_running_shop([saw, coolant, dust], supervisor => {
    wait(1s)
    supervisor.signal(:term)
    wait(delay)
    expect run_command("shop --hold dust") == prints(["dust: held"])
    expect supervisor.wait_for_exit(1s) == 0 and status_line().contains("dust: down, held")
  })
}

test "a request that a supervisor's exit overtakes is told to try again" {
  in_running_shop([coolant], supervisor => {
    wait(1s)
    answer = main_host().run_function(() => {
      var peer = Peer.new(net.connect_at("shop/socket"), 1000)
      expect peer.receive<Greeting>() is not none
      supervisor.signal(:term)
      peer.receive<Answer>()
    })

    expect answer == :not_taken and supervisor.wait_for_exit(100ms) == 0
  })
}

test "a restart stops the saw and then the pump, and returns at the new pump's first heartbeat" {
  Floor.add_life("saw", Life { ..steady, stops_after: 500ms })
  in_running_shop(
    [saw, coolant, dust].map(entry => Entry { ..entry, max_restarts: 0 }),
    supervisor => {
      wait(2s)
      asked = Clock.now()
      restart = start_command("shop --restart coolant")
      wait(1s)
      expect status_line() == "coolant: down; dust: running; saw: down, waiting for coolant"
      expect restart.wait_for_exit(1s) == 0 and tenths(Clock.now() - asked) == 1700ms
      expect restart.stdout() == "coolant: restarted\n" and restart.stderr() == ""
      wait(10s)
      expect status_line() == "coolant: running; dust: running; saw: running"
      expect history() == [
        "coolant at 0s, told at 2.5s, stopped at 2.5s",
        "dust at 0s",
        "saw at 200ms, told at 2s, stopped at 2.5s",
        "coolant at 3.5s",
        "saw at 3.7s",
      ]

      for line in [
        "coolant: restarting",
        "saw: stopping, because coolant is being restarted",
        "coolant: stopping, because coolant is being restarted",
      ] {
        expect supervisor.stdout().count(" {line}\n") == 1
      }

      expect scenarios.read_file("shop/holds.json") is none
    },
  )
}

test "a stubborn saw is restarted once it's killed, and a second restart is refused meanwhile" {
  Floor.add_life("saw", Life { ..steady, stops_after: none })
  in_running_shop([Entry { ..saw, grace_period: 8s }, coolant, dust], supervisor => {
    wait(1s)
    restart = start_command("shop --restart saw")
    wait(1s)
    expect status_line() == "coolant: running; dust: running; saw: stopping"
    expect run_command("shop --restart saw")
      == says("the restart of saw failed: it's already being restarted")
    wait(8s)
    expect restart.exit_code() is none and restart.wait_for_exit(300ms) == 0
    wait(10s)
    expect history()[2..] == ["saw at 200ms, told at 1s, killed at 9s", "saw at 10s"]
    expect supervisor.stdout().count(" saw: restarting\n") == 1
  })
}

test "a new copy that exits fails the restart, and has failed as usual" {
  exits = Life { beats: [], crashes_after: 100ms }
  for life in [steady, exits, Life { beats: [200ms], crashes_after: 1s }] {
    Floor.add_life("coolant", life)
  }

  in_running_shop([saw, Entry { ..coolant, max_restarts: 1 }, dust], _ => {
    wait(1s)
    expect run_command("shop --restart coolant") == says(
      "the restart of coolant failed: its new copy exited or went quiet before its first heartbeat"
    )
    wait(10s)
    expect history()[3..]
      == ["coolant at 2s", "coolant at 3.1s", "saw at 3.3s, told at 4.3s, stopped at 4.3s"]

    // That took its one restart, so its next failure was its last.
    expect status_line() == "coolant: given up; dust: running; saw: down, waiting for coolant"
  })
}

test "a restart neither uses up restarts nor forgets them" {
  brief = Life { beats: [200ms], crashes_after: 1s }
  for life in [brief, steady, brief] { Floor.add_life("coolant", life) }
  in_running_shop([saw, Entry { ..coolant, max_restarts: 1 }, dust], _ => {
    wait(5s)
    expect run_command("shop --restart coolant") == prints(["coolant: restarted"])
    wait(5s)
    expect status_line() == "coolant: given up; dust: running; saw: down, waiting for coolant"
    expect run_command("shop --restart coolant")
      == says("the restart of coolant failed: it has failed, and has no restarts left")
    expect run_command("shop --restart saw")
      == says("the restart of saw failed: it would have to wait for coolant")
    expect Floor.runs().count(run => run.name == "coolant") == 3
  })
}

test "a restart outlasts its command, but not a shutdown" {
  is_shut_down = each(true, false)
  Floor.add_life("saw", Life { ..steady, stops_after: 2s })
  in_running_shop([saw, coolant, dust], supervisor => {
    wait(1s)
    restart = start_command("shop --restart coolant")
    wait(1s)
    if is_shut_down {
      supervisor.signal(:term)
      expect restart.wait_for_exit(100ms) == 2 and restart.stdout() == ""
      refusal = says("the restart of coolant failed: the supervisor is shutting down")
      expect restart.stderr() == refusal.stderr and run_command("shop --restart coolant") == refusal
      expect supervisor.wait_for_exit(2s) == 0 and Floor.runs().size == 3
    } else {
      restart.signal(:kill)
      wait(5s)
      expect history()[3..] == ["coolant at 4s", "saw at 4.2s"]
      expect run_command("shop --restart coolant") == prints(["coolant: restarted"])
    }
  })
}

test "a restart is answered even if a shutdown finds nothing to stop" {
  in_running_shop([coolant], supervisor => {
    wait(1s)
    restart = start_command("shop --restart coolant")
    wait(500ms)
    supervisor.signal(:term)
    expect restart.wait_for_exit(100ms) == 2 and restart.stderr().contains("shutting down")
    expect supervisor.wait_for_exit(100ms) == 0 and Floor.runs().size == 1
  })
}

fn expect_nothing_restarted(supervisor: HostProcess) {
  wait(10s)
  expect not supervisor.stdout().contains("restart")
  expect Floor.runs().all(run => run.told_to_stop is none)
}

test "another user has to write to the folder to restart" {
  in_running_shop([coolant], supervisor => {
    wait(1s)
    be_another_user()
    expect ask_directly(:restart, id: 0)
      == :failed("only a user who may write to the folder can do that")
    expect_nothing_restarted(supervisor)
    be_another_user()
    expect run_command("shop --restart coolant") == prints(["coolant: restarted"])
  })
}

test "even the supervisor's own user can't restart in a read-only folder, but can still hold" {
  in_running_shop([coolant], supervisor => {
    wait(1s)
    main_host().run_function(() => file_details.chmod("shop", 0o555))
    expect run_command("shop --restart coolant")
      == says("the restart of coolant failed: it needs to write to shop: access is denied")
    expect_nothing_restarted(supervisor)
    expect run_command("shop --hold coolant").exit_code == 2
      and status_line() == "coolant: down, held"
  })
}

test "a restart needs no room on the disk" {
  in_running_shop([coolant], _ => {
    wait(1s)
    set_disk_fault(:full, optional: true)
    expect run_command("shop --restart coolant") == prints(["coolant: restarted"])
  })
}

test "a restart that a suspended supervisor didn't take never takes effect" {
  in_running_shop([Entry { ..coolant, heartbeat_timeout: 1m }], supervisor => {
    wait(1s)
    supervisor.signal(:stop)
    expect run_command("shop --restart coolant")
      == says("the restart of coolant failed: the supervisor didn't take the request within 5s")
    supervisor.signal(:cont)
    expect_nothing_restarted(supervisor)
  })
}

// Lets each of the two run by itself for a while, in turn, so that each turn is one more message.
fn take_turns(command: HostProcess, supervisor: HostProcess, turns: Int) {
  for _ in 0..turns {
    for process in [command, supervisor] {
      process.signal(:cont)
      wait(50ms)
      process.signal(:stop)
    }
  }

  command.signal(:cont)
}

test "wherever a stall begins, a request that's untouched at 5 seconds fails then, and for good" {
  (request, effect) = each(
    ("--hold dust", "dust: held"),
    ("--release saw", "saw: released"),
    ("--restart dust", "dust: restarting"),
  )

  turns = each(0..4)
  stall = each(4500ms, 5100ms, 12s)
  in_running_shop(
    [saw, coolant, dust].map(entry => Entry { ..entry, heartbeat_timeout: 1m }),
    supervisor => {
      wait(1s)
      _ = run_command("shop --hold saw")
      wait(1s)
      before = (supervisor.stdout(), scenarios.read_file("shop/holds.json"))
      asked = Clock.now()
      supervisor.signal(:stop)
      command = start_command("shop {request}")
      take_turns(command, supervisor, turns)
      is_late = stall > 5s and not supervisor.stdout().contains(effect)
      if is_late {
        expect command.wait_for_exit(6s) == 2 and 5s <= Clock.now() - asked < 5100ms
      }

      wait(asked + stall - Clock.now())
      supervisor.signal(:cont)
      wait(10s)
      if is_late {
        expect (supervisor.stdout(), scenarios.read_file("shop/holds.json")) == before
      } else {
        expect command.exit_code() == 0 and supervisor.stdout().count(effect) == 1
      }
    },
  )
}
