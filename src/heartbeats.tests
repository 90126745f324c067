// Which heartbeats count, and so let the saw start.
import exec { Script }
import server/scenarios { start_command, wait }
import ./scripts {
  beat_steps, beats, in_scripted_shop, log_of, register, register_once, started_names,
}

with scenarios

test "the saw starts only once the slower of the two is sending heartbeats" {
  in_scripted_shop(() => {
    register("dust", Script { steps: [:stdout("warming up\n"), :sleep(5s)] + beat_steps(99) })
    supervisor = start_command("shop")
    wait(1m)
    expect log_of(supervisor) == [
      "0s coolant: starting",
      "0s dust: starting",
      "1s coolant: sending heartbeats",
      "6s dust: sending heartbeats",
      "6s saw: starting",
      "7s saw: sending heartbeats",
    ]
  })
}

test "the last heartbeat of a process that has died doesn't start the saw" {
  in_scripted_shop(() => {
    register_once("dust", Script { steps: [:sleep(1500ms), :stdout("heartbeat\n")] })
    supervisor = start_command("shop")
    wait(2s)
    expect log_of(supervisor, from: 1500ms) == ["1.5s dust: exited with code 0"]
  })
}

test "a heartbeat that grew old while the supervisor was held up doesn't start the saw" {
  in_scripted_shop(() => {
    register_once("coolant", beats(1))
    supervisor = start_command("shop")
    wait(500ms)
    supervisor.signal(:stop)
    wait(7s)
    supervisor.signal(:cont)
    wait(2s)
    expect started_names() == ["coolant", "dust"]
    expect log_of(supervisor, from: 1s) == ["8s dust: sending heartbeats"]
  })
}

test "half a heartbeat isn't completed by another process, or by the next copy" {
  in_scripted_shop(() => {
    register_once("coolant", Script { steps: [:stdout("heart"), :sleep(1s)] })
    for name in ["coolant", "dust"] {
      register(name, Script { steps: [:sleep(500ms), :stdout("beat\n"), :sleep(24h)] })
    }

    supervisor = start_command("shop")
    wait(5s)
    expect log_of(supervisor, from: 500ms)
      == ["1s coolant: exited with code 0", "2s coolant: starting"]
  })
}
