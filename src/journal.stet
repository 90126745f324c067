// The log, which goes to standard output. A task of its own writes it, because an ordinary print
// waits for its reader, and a paused terminal or a full pipe mustn't keep the saw from being
// stopped.
import io
import queue
import system
import tasks
import time

// How long the last lines may wait for their reader, once the work is done.
const final_wait = 5s

pub shared port Unwritten = queue.Queue<Text> { handle }

pub fn new_queue() -> queue.Queue<Text> { queue.Queue<Text>.new(system.no_limit) }

fn unwritten(take request: queue.Request<Text>) -> queue.Response<Text> {
  Unwritten.handle(request)
}

// Logs a line without waiting. It's for the work that's passed to `keep`.
pub fn line(message: LogLine) {
  if not queue.try_put(unwritten, "{time.format_ms(Clock.now())} {message}\n") {
    panic("the queue has no limit, and is open until the work ends")
  }
}

// Writes the log while `work` runs. Returns the work's result, and whether every line was written.
pub fn keep<R: Owned>(work: concurrent fn() -> R) -> (R, Bool) {
  var is_whole = false
  (_, result) = tasks.race(
    () => { is_whole = write_lines() },
    () => {
      work_result = work()
      queue.close(unwritten)
      _ = tasks.sleep(final_wait)  // The writer cuts this short when it's done.
      work_result
    },
  )

  (result, is_whole)
}

// Writes lines until the queue is closed and empty. Returns whether they were all written.
fn write_lines() -> Bool {
  var is_whole = true
  loop {
    match queue.pop(unwritten) {
      // A failure isn't the end, since a full disk may have room again later.
      :ok(text) => io.write_stdout(text) catch _ { is_whole = false }
      :done => return is_whole
      :not_yet => return false  // The task was canceled.
    }
  }
}
