// The log, which goes to standard output. A thread of its own writes it, because a paused terminal,
// a full pipe or a stuck disk mustn't keep the saw from being stopped. A task isn't enough, since a
// write to a file blocks its whole thread.
import cores
import io
import queue
import system
import tasks
import time

// How long the last lines may wait for their reader, once the work is done.
const final_wait = 5s

pub locked port Unwritten = queue.Queue<Text> { handle }

pub fn new_queue() -> queue.Queue<Text> { queue.Queue<Text>.new(system.no_limit) }

fn unwritten(take request: queue.Request<Text>) -> queue.Response<Text> {
  Unwritten.handle(request)
}

// Logs a line without waiting. It's for the work that's passed to `keep`.
pub fn line(message: LogLine) {
  if not queue.try_put(unwritten, "{time.format_ms(Clock.now())} {message}\n") {
    panic("the queue has no limit, and is open until the work ends")
  }
}

// Writes the log while `work` runs. Returns the work's result, and whether every line was written.
// Threads can only be started in one place, so this also gives one to each of the other two.
pub fn keep<R: Owned>(
  work: concurrent fn() -> R,
  second: concurrent fn(),
  third: concurrent fn(),
) -> (R, Bool) {
  var is_whole = true
  (_, result) = tasks.race(
    () => {
      // Core 0 is this thread.
      cores.each(4, core => if core == 1 {
        write_lines()
      } else if core == 2 {
        second()
      } else if core == 3 {
        third()
      }) catch LinesLost(_) {
        is_whole = false
      }
    },
    () => {
      work_result = work()
      queue.close(unwritten)
      _ = tasks.sleep(final_wait)  // The others cut this short when they're done.
      work_result
    },
  )

  (result, is_whole)
}

type LinesLost {}

// Writes lines until the queue is closed and empty. Then it fails unless they were all written.
fn write_lines() {
  var is_whole = true
  loop {
    match queue.pop(unwritten) {
      // A failure isn't the end, since a full disk may have room again later.
      :ok(text) => io.write_stdout(text) catch _ { is_whole = false }
      :done => if is_whole { return } else { fail LinesLost {} }
      :not_yet => fail LinesLost {}  // The task was canceled.
    }
  }
}
