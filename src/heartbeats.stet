// Finds the heartbeats in what a process prints.
import streams

const heartbeat_line = "heartbeat"

// It keeps an unfinished line from one chunk to the next.
pub type Reader { lines: streams.LineReader }

// It needs room only for a heartbeat and its line ending, since it may skip any longer line.
pub fn Reader.new() -> Reader {
  Reader { lines: streams.LineReader.new(heartbeat_line.size + 2) }
}

// Reads the next chunk of the output, and returns whether it completes a heartbeat.
pub fn Reader.has_heartbeat(edit self, take chunk: List<u8>) -> Bool {
  var is_found = false
  loop {
    has_line = @lines.next_from_buffer(edit chunk, false) catch streams.LineTooLong(_) { continue }
    if not has_line { return is_found }
    if @lines.line() == heartbeat_line { is_found = true }
  }
}
