// Each child has a process above it, named stet-exec, that ends all that the child started. If that
// is killed, they run on as strays, and one may be the saw. This adopts them, and kills them.
import error
import exec
import tasks

// Nothing is watched while strays are dying, so one that can't be killed is soon given up on.
const time_to_die = 200ms

pub type Strays {
  // Those that were given up on, and any children that this program began with, such as a logger
  // that a script started before its `exec`. They're never reaped, so their ids aren't used again.
  spared: List<Int>,
}

// Call this before starting anything.
pub fn Strays.adopt() -> Strays {
  if Exec.adopt_orphans() is :failed(e) { fail error.other("{e}") }
  match Exec.adopted() {
    :ok(spared) => Strays { spared }
    :failed(e) => fail error.other("{e}")
  }
}

// Kills each stray, and the orphans that it leaves in turn. Returns whether they've all gone.
pub fn Strays.kill_all(edit self) -> Bool {
  deadline = Clock.monotonic() + time_to_die
  loop {
    :ok(adopted) = Exec.adopted() else return false
    running = adopted.filter(pid => not @spared.has(pid))
    for pid in running { _ = Exec.signal_adopted(pid, :kill) }

    // One that has just died may have left orphans since they were listed.
    :ok(unreaped) = Exec.unreaped() else return false
    dead = unreaped.filter(pid => not @spared.has(pid))
    for pid in dead {
      if Exec.take_adopted(pid) is :ok(child) {
        _ = tasks.limit_waits(time_to_die, () => exec.wait_for_end(child))
      }
    }

    if running.is_empty() and dead.is_empty() { return true }

    if Clock.monotonic() >= deadline {
      @spared.extend(running)
      return false
    }

    _ = tasks.sleep(1ms)
  }
}
