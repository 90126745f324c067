// Which requests a running supervisor takes: whose they are, what they name and when they come.
import file_details
import io
import net
import sockets { Credentials, Sockets }
import server/scenarios { HostProcess, main_host, run_command, start_command, wait, write_file }
import ./plan { Entry }
import ./protocol { Answer, Greeting, Peer, Verb }
import ./scenes {
  coolant, dust, expect_nothing_restarted, file_of, in_running_shop, prints, saw, says, status_line,
}
import ./stand_ins { FakeFloor, Floor, Life, steady }

with scenarios, Floor = FakeFloor.new()

test "the status follows the running processes, whatever becomes of the files" {
  Floor.add_life("coolant", Life { beats: [1s] })
  Floor.add_life("saw", Life { ..steady, stops_after: 1s })
  in_running_shop([saw, Entry { ..coolant, max_restarts: 0 }, dust], _ => {
    wait(500ms)
    for file in ["processes.json", "holds.json"] { write_file("shop/{file}", "broken") }
    scenarios.remove_file("shop/lock")
    expect status_line() == "coolant: starting; dust: running; saw: down, waiting for coolant"
    wait(1s)
    expect status_line() == "coolant: running; dust: running; saw: running"
    wait(2s)
    expect status_line() == "coolant: stopping; dust: running; saw: stopping"
    wait(1s)
    expect status_line() == "coolant: given up; dust: running; saw: down, waiting for coolant"
  })
}

test "a supervisor that can't make its socket says so, and supervises" {
  in_running_shop([coolant], first => {
    first.signal(:kill)
    write_file("shop/socket/in the way", "")
    supervisor = start_command("shop")
    wait(1s)
    expect run_command("shop --status").exit_code == 2
    expect supervisor.stderr().contains("commands won't work")
    expect supervisor.stdout().contains("coolant: sending heartbeats")
    supervisor.signal(:term)
    expect supervisor.wait_for_exit(1s) == 0
  })
}

// Sends a request as no real command would, with no pass.
fn ask_directly(verb: Verb, id: Size) -> Answer? {
  main_host().run_function(() => {
    var peer = Peer.new(net.connect_at("shop/socket"), 1000)
    expect peer.receive<Greeting>() is not none
    peer.ask(verb, id, Clock.monotonic() + 5s)
  })
}

test "only the running supervisor's names are known" {
  in_running_shop([coolant], _ => {
    wait(1s)
    write_file("shop/processes.json", file_of([dust]))
    expect run_command("shop --hold dust")
      == says("the hold of dust failed: no process has that name")
    expect ask_directly(:hold, id: 1) == :failed("there's no such process")
    expect run_command("shop --hold coolant") == prints(["coolant: held"])
  })
}

fn be_another_user() {
  Sockets.peer_credentials.answer_next(:known(Credentials { process: 9, user: 1000, group: 1000 }))
}

test "another user has to write to the folder to hold or release" {
  refusal = Answer.failed("only a user who may write to the folder can do that")
  in_running_shop([coolant], _ => {
    wait(1s)
    be_another_user()
    expect ask_directly(:hold, id: 0) == refusal
    be_another_user()
    expect status_line() == "coolant: running"
    be_another_user()
    expect run_command("shop --hold coolant") == prints(["coolant: held"])
    be_another_user()
    expect ask_directly(:release, id: 0) == refusal
    expect status_line() == "coolant: down, held"
    be_another_user()
    expect run_command("shop --release coolant") == prints(["coolant: released"])
    expect main_host().run_function(() => io.list_names("shop"))
      == ["holds.json", "lock", "processes.json", "socket"]
  })
}

test "another user has to write to the folder to restart" {
  in_running_shop([coolant], supervisor => {
    wait(1s)
    be_another_user()
    expect ask_directly(:restart, id: 0)
      == :failed("only a user who may write to the folder can do that")
    expect_nothing_restarted(supervisor)
    be_another_user()
    expect run_command("shop --restart coolant") == prints(["coolant: restarted"])
  })
}

test "even the supervisor's own user can't restart in a read-only folder, but can still hold" {
  in_running_shop([coolant], supervisor => {
    wait(1s)
    main_host().run_function(() => file_details.chmod("shop", 0o555))
    expect run_command("shop --restart coolant")
      == says("the restart of coolant failed: it needs to write to shop: access is denied")
    expect_nothing_restarted(supervisor)
    expect run_command("shop --hold coolant").exit_code == 2
      and status_line() == "coolant: down, held"
  })
}

test "a suspended supervisor has 5 seconds to come back" {
  in_running_shop([coolant], supervisor => {
    wait(1s)
    supervisor.signal(:stop)
    asked = Clock.now()
    expect run_command("shop --status") == says("the supervisor didn't take the request within 5s")
    expect 5s <= Clock.now() - asked < 5100ms

    command = start_command("shop --status")
    wait(4900ms)
    supervisor.signal(:cont)
    expect command.wait_for_exit(1s) == 0 and command.stdout().starts_with("coolant: ")
  })
}

test "a request that a supervisor's exit overtakes is told to try again" {
  in_running_shop([coolant], supervisor => {
    wait(1s)
    answer = main_host().run_function(() => {
      var peer = Peer.new(net.connect_at("shop/socket"), 1000)
      expect peer.receive<Greeting>() is not none
      supervisor.signal(:term)
      peer.receive<Answer>()
    })

    expect answer == :not_taken and supervisor.wait_for_exit(100ms) == 0
  })
}

// Lets each of the two run by itself for a while, in turn, so that each turn is one more message.
fn take_turns(command: HostProcess, supervisor: HostProcess, turns: Int) {
  for _ in 0..turns {
    for process in [command, supervisor] {
      process.signal(:cont)
      wait(50ms)
      process.signal(:stop)
    }
  }

  command.signal(:cont)
}

test "wherever a stall begins, a request that's untouched at 5 seconds fails then, and for good" {
  (request, effect) = each(
    ("--hold dust", "dust: held"),
    ("--release saw", "saw: released"),
    ("--restart dust", "dust: restarting"),
  )

  turns = each(0..4)
  stall = each(4500ms, 5100ms, 12s)
  in_running_shop(
    [saw, coolant, dust].map(entry => Entry { ..entry, heartbeat_timeout: 1m }),
    supervisor => {
      wait(1s)
      _ = run_command("shop --hold saw")
      wait(1s)
      before = (supervisor.stdout(), scenarios.read_file("shop/holds.json"))
      asked = Clock.now()
      supervisor.signal(:stop)
      command = start_command("shop {request}")
      take_turns(command, supervisor, turns)
      is_late = stall > 5s and not supervisor.stdout().contains(effect)
      if is_late {
        expect command.wait_for_exit(6s) == 2 and 5s <= Clock.now() - asked < 5100ms
      }

      wait(asked + stall - Clock.now())
      supervisor.signal(:cont)
      wait(10s)
      if is_late {
        expect (supervisor.stdout(), scenarios.read_file("shop/holds.json")) == before
      } else {
        expect command.exit_code() == 0 and supervisor.stdout().count(effect) == 1
      }
    },
  )
}
