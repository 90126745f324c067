// What a heartbeat is, and which ones let the saw start.
import exec { Script }
import server/scenarios { start_command, wait }
import ./scripts {
  beat_steps, beats, in_scripted_shop, log_of, register, register_once, started_names,
}

with scenarios

// Returns, for each chunk, whether it completes a heartbeat.
fn heartbeats_in(chunks: [Text]) -> List<Bool> {
  var reader = Reader.new()
  chunks.map(chunk => reader.has_heartbeat(copy chunk.bytes))
}

test "only a whole line is a heartbeat, wherever the chunks end" {
  expect heartbeats_in(["heart", "beat", "\n", "heartbeat\r\n"]) == [false, false, true, true]
  expect heartbeats_in(["no heartbeat\n", "heartbeat!\n", "\n"]) == [false, false, false]
  expect heartbeats_in(["x".repeat(100_000), "heartbeat\n", "heartbeat\n"]) == [false, false, true]
}

table Piece | text: Str {
  whole     | "heartbeat"
  front     | "heart"
  back      | "beat"
  newline   | "\n"
  noise     | "the flow is 12 liters a minute"
}

test "heartbeats are found as if the output were read whole" (chunks: List<List<Piece>>) {
  texts = chunks.map(pieces => pieces.map(piece => piece.text).join(""))
  var seen = "", count = 0, expected = List<Bool>()
  for text in texts {
    seen.add(text)
    finished = seen.cut_last('\n')
    total = if finished.1 is none {
      0
    } else {
      finished.0.lines().count(line => line == "heartbeat")
    }

    expected.push(total > count)
    count = total
  }

  expect heartbeats_in(texts) == expected
}

test "the saw starts only once the slower of the two is sending heartbeats" {
  in_scripted_shop(() => {
    register("dust", Script { steps: [:stdout("warming up\n"), :sleep(5s)] + beat_steps(99) })
    supervisor = start_command("shop")
    wait(1m)
    expect log_of(supervisor) == [
      "0s coolant: starting",
      "0s dust: starting",
      "1s coolant: sending heartbeats",
      "6s dust: sending heartbeats",
      "6s saw: starting",
      "7s saw: sending heartbeats",
    ]
  })
}

test "the last heartbeat of a process that has died doesn't start the saw" {
  in_scripted_shop(() => {
    register_once("dust", Script { steps: [:sleep(1500ms), :stdout("heartbeat\n")] })
    supervisor = start_command("shop")
    wait(2s)
    expect log_of(supervisor, from: 1500ms) == ["1.5s dust: exited with code 0"]
  })
}

test "a heartbeat that grew old while the supervisor was held up doesn't start the saw" {
  in_scripted_shop(() => {
    register_once("coolant", beats(1))
    supervisor = start_command("shop")
    wait(500ms)
    supervisor.signal(:stop)
    wait(7s)
    supervisor.signal(:cont)
    wait(2s)
    expect started_names() == ["coolant", "dust"]
    expect log_of(supervisor, from: 1s) == ["8s dust: sending heartbeats"]
  })
}

test "half a heartbeat isn't completed by another process, or by the next copy" {
  in_scripted_shop(() => {
    register_once("coolant", Script { steps: [:stdout("heart"), :sleep(1s)] })
    for name in ["coolant", "dust"] {
      register(name, Script { steps: [:sleep(500ms), :stdout("beat\n"), :sleep(24h)] })
    }

    supervisor = start_command("shop")
    wait(5s)
    expect log_of(supervisor, from: 500ms)
      == ["1s coolant: exited with code 0", "2s coolant: starting"]
  })
}
