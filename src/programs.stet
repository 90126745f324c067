// Polls /proc for the control programs themselves. A process's tracker only reports its exit once
// its helpers have gone too, which can take a second, and the saw's stop can't wait for that.
import unix { Machine, ProcessControl }
import ./plan { Id }

// A poll takes a while for each process, so a larger shop has longer between two of them.
const pause_per_process = 100us

pub data Program {
  pid: Int,
  // Its tracker hadn't begun to kill anything by then.
  seen_alive: MonotonicTime,
}

pub type Programs {
  // Each process's latest program, unless that couldn't be started.
  pub readonly latest: List<Program?>,
  next_poll: MonotonicTime,
}

pub fn Programs.new(count: Size) -> Programs {
  Programs { latest: List.filled(count, none), next_poll: Clock.monotonic() }
}

pub fn Programs.note_start(edit self, id: Id, program: Program?) { @latest[id] = program }

// Returns false if the last poll was too recent.
pub fn Programs.begin_poll(edit self, now: MonotonicTime) -> Bool {
  if now < @next_poll { return false }
  @next_poll = now + pause_per_process * @latest.size
  true
}

// Returns true only if this process's program is known to have exited.
pub fn Programs.poll_for_exit(edit self, id: Id, now: MonotonicTime) -> Bool {
  program = @latest[id] else return false
  match Machine.process(program.pid) {
    :ok(_) => @latest[id] = Program { ..program, seen_alive: now }
    :failed(:missing) => return not is_hidden(program.pid)
    :failed(_) => {}
  }

  false
}

// Whether a process that's missing from /proc may be there all the same. This never waits, since no
// process has a start time of 0.
fn is_hidden(pid: Int) -> Bool {
  ProcessControl.wait_for_exit(pid, start_time: 0) is not :exited
}
