// The log, which goes to standard output. A thread of its own writes it, because a paused terminal,
// a full pipe or a stuck disk mustn't keep the saw from being stopped.
import io
import queue
import system
import time

pub locked port Unwritten = queue.Queue<Text> { handle }

pub fn new_queue() -> queue.Queue<Text> { queue.Queue<Text>.new(system.no_limit) }

fn unwritten(take request: queue.Request<Text>) -> queue.Response<Text> {
  Unwritten.handle(request)
}

// Logs a line without waiting. Only the event loop logs.
pub fn line(message: LogLine) {
  if not queue.try_put(unwritten, "{time.format_ms(Clock.now())} {message}\n") {
    panic("the queue has no limit, and is open until the event loop ends")
  }
}

// There will be no more lines.
pub fn close() { queue.close(unwritten) }

pub type LinesLost {}

// Writes lines until the queue is closed and empty. Then it fails unless they were all written.
pub fn write_lines() {
  var is_whole = true
  loop {
    match queue.pop(unwritten) {
      // A failure isn't the end, since a full disk may have room again later.
      :ok(text) => io.write_stdout(text) catch _ { is_whole = false }
      :done => if is_whole { return } else { fail LinesLost {} }
      :not_yet => fail LinesLost {}  // The task was canceled.
    }
  }
}
