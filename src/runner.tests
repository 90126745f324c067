// Returns, for each chunk, whether it completes a heartbeat.
fn heartbeats_in(chunks: [Text]) -> List<Bool> {
  var lines = new_line_reader()
  chunks.map(chunk => has_heartbeat(edit lines, copy chunk.bytes))
}

test "only a whole line is a heartbeat, wherever the chunks end" {
  expect heartbeats_in(["heart", "beat", "\n", "heartbeat\r\n"]) == [false, false, true, true]
  expect heartbeats_in(["no heartbeat\n", "heartbeat!\n", "\n"]) == [false, false, false]
  expect heartbeats_in(["x".repeat(100_000), "heartbeat\n", "heartbeat\n"]) == [false, false, true]
}

table Piece | text: Str {
  whole     | "heartbeat"
  front     | "heart"
  back      | "beat"
  newline   | "\n"
  noise     | "the flow is 12 liters a minute"
}

test "heartbeats are found as if the output were read whole" (chunks: List<List<Piece>>) {
  texts = chunks.map(pieces => pieces.map(piece => piece.text).join(""))
  var seen = "", count = 0, expected = List<Bool>()
  for text in texts {
    seen.add(text)
    finished = seen.cut_last('\n')
    total = if finished.1 is none {
      0
    } else {
      finished.0.lines().count(line => line == "heartbeat")
    }

    expected.push(total > count)
    count = total
  }

  expect heartbeats_in(texts) == expected
}
