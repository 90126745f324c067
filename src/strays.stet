// Each child has a tracker above it, named stet-exec, that ends all that the child started. If that
// is killed, or gives up, they run on as strays, and one may be the saw. This adopts them, and
// kills them.
//
// It can't help adopting neighbors too, such as what a script started before it became the
// supervisor. Nothing says whose an orphan is, but no stray gets past a tracker that's still there.
import error
import exec
import tasks
import ./programs { Program }

// A process hasn't gone while its strays are dying, so one that can't be killed is given up on.
pub const time_to_die = 200ms

// A tracker gives up on what it has been killing for a second, and it reports that like any exit.
const tracker_patience = 500ms

// This is a port so that a test can have a stray that won't die, which std's fake can't play.
pub port Killer {
  kill(pid: Int)
}

pub data SystemKiller {}

pub SystemKiller is Killer {
  fn kill(self, pid: Int) { _ = Exec.signal_adopted(pid, :kill) }
}

default Killer = SystemKiller {}

// An id stays in these until it's reaped, so it can't be used again meanwhile.
pub type Strays {
  neighbors: Set<Int>,
  announced: Set<Int> = Set(),
  // Those that were given up on.
  undying: Set<Int> = Set(),
}

// Call this before starting anything.
pub fn Strays.adopt() -> Strays {
  if Exec.adopt_orphans() is :failed(e) { fail error.other("{e}") }
  match Exec.adopted() {
    :ok(neighbors) => Strays { neighbors: Set.of(neighbors) }
    :failed(e) => fail error.other("{e}")
  }
}

// Takes the orphans for neighbors, if no stray can be among them. `are_all_tracked` is asked once
// they've been listed.
pub fn Strays.note_neighbors(edit self, are_all_tracked: fn() -> Bool) {
  (running, dead) = orphans() else return
  if dead.is_empty() and running.all(pid => @neighbors.has(pid)) { return }
  if @undying.is_empty() and are_all_tracked() {
    @neighbors = Set.of(running.filter(pid => not dead.has(pid)))
    for pid in dead { reap(pid) }
  }
}

// Whether there may be strays, now that this program's tracker has ended.
pub fn Strays.are_possible(self, program: Program, ending: exec.RunResult) -> Bool {
  (running, dead) = orphans() else return true

  // A tracker reaps its program last of all, so one that was killed leaves it as an orphan.
  was_killed = running.has(program.pid) or dead.has(program.pid)
  may_have_given_up =
    not ending.complete and Clock.monotonic() - program.seen_alive >= tracker_patience
  was_killed or may_have_given_up or not @undying.is_empty()
}

pub type Fate = gone | dying | given_up

// Kills each orphan that isn't known to be a neighbor, after passing it to `announce`. They may
// leave orphans in turn, so call this again for as long as they're dying.
pub fn Strays.kill_all(edit self, deadline: MonotonicTime, announce: fn(Int)) -> Fate {
  (adopted, unreaped) = orphans() else return :given_up
  running = adopted.filter(pid => not @neighbors.has(pid) and not @undying.has(pid))
  for pid in running {
    if @announced.add(pid) { announce(pid) }
    Killer.kill(pid)
  }

  // One that has just died may have left orphans since they were listed.
  dead = unreaped.filter(pid => not @neighbors.has(pid))
  for pid in dead {
    reap(pid)
    @announced.swap_remove(pid)
    @undying.swap_remove(pid)
  }

  if running.is_empty() and dead.is_empty() { return :gone }
  if Clock.monotonic() < deadline { return :dying }
  @undying.extend(running.filter(pid => not dead.has(pid)))
  :given_up
}

// Lists those that are running, and then those that have died. One may be in both.
fn orphans() -> (List<Int>, List<Int>)? {
  :ok(running) = Exec.adopted() else return none
  :ok(dead) = Exec.unreaped() else return none
  (running, dead)
}

fn reap(pid: Int) {
  if Exec.take_adopted(pid) is :ok(child) {
    _ = tasks.limit_waits(time_to_die, () => exec.wait_for_end(child))
  }
}
