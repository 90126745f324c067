// Each child has a tracker above it, named stet-exec, that ends all that the child started. If that
// is killed, or gives up, they run on as strays, and one may be the saw. This adopts them, and
// kills them.
//
// It can't help adopting neighbors too, such as what a script started before it became the
// supervisor. Nothing says whose an orphan is, but no stray gets past a tracker that's still there.
//
// So while every tracker is there, `note_neighbors` takes each new orphan for a neighbor. When one
// ends, `suspect` says whether its process may have left strays. If so, `sweep` kills every other
// orphan, in each round of the event loop, until they've died or been given up on.
import error
import exec
import tasks
import ./plan { Id }
import ./programs { Program }

// A process hasn't gone while its strays are dying, so one that can't be killed is given up on.
const time_to_die = 200ms

// No event tells of a stray's death, so while there are suspects, sweep at least this often.
pub const sweep_interval = 5ms

// A tracker gives up on what it has been killing for a second, and it reports that like any exit.
const tracker_patience = 500ms

// This is a port so that a test can have a stray that won't die, which std's fake can't play.
pub port Killer {
  kill(pid: Int)
}

pub data SystemKiller {}

pub SystemKiller is Killer {
  fn kill(self, pid: Int) { _ = Exec.signal_adopted(pid, :kill) }
}

default Killer = SystemKiller {}

// A stray is `dying` from its first SIGKILL, and `undying` once it has been given up on.
type Standing = neighbor | dying | undying

pub type Strays {
  // A pid stays here until it's reaped, so it can't be used again meanwhile.
  known: Map<Int, Standing>,
  // The processes that have exited, and whose strays have until the deadline to die.
  pub readonly suspects: List<Id> = [],
  deadline: MonotonicTime = MonotonicTime.distant_future(),
  // Whether a stray has ever been given up on. The log then warns of it, and never takes that back.
  pub readonly has_warned: Bool = false,
}

// Call this before starting anything.
pub fn Strays.adopt() -> Strays {
  if Exec.adopt_orphans() is :failed(e) { fail error.other("{e}") }
  match Exec.adopted() {
    :ok(neighbors) => Strays { known: Map.of(neighbors, pid => (pid, Standing.neighbor)) }
    :failed(e) => fail error.other("{e}")
  }
}

fn Strays.is_neighbor(self, pid: Int) -> Bool { @known.get(pid) is some(:neighbor) }

fn Strays.is_any_undying(self) -> Bool { @known.any((_, standing) => standing is :undying) }

// Takes the orphans for neighbors, if no stray can be among them. `are_all_tracked` is asked once
// they've been listed.
pub fn Strays.note_neighbors(edit self, are_all_tracked: fn() -> Bool) {
  (running, dead) = orphans() else return
  if dead.is_empty() and running.all(pid => @is_neighbor(pid)) { return }
  if not @is_any_undying() and are_all_tracked() {
    @known = Map.of(running.filter(pid => not dead.has(pid)), pid => (pid, Standing.neighbor))
    for pid in dead { reap(pid) }
  }
}

// Call this when a process's tracker has ended. If it may have left strays, it becomes a suspect,
// and this returns true.
pub fn Strays.suspect(edit self, id: Id, program: Program, ending: exec.RunResult) -> Bool {
  if not @are_possible(program, ending) { return false }
  @suspects.push(id)
  @deadline = Clock.monotonic() + time_to_die
  true
}

fn Strays.are_possible(self, program: Program, ending: exec.RunResult) -> Bool {
  (running, dead) = orphans() else return true

  // A tracker reaps its program last of all, so one that was killed leaves it as an orphan.
  was_killed = running.has(program.pid) or dead.has(program.pid)
  may_have_given_up =
    not ending.complete and Clock.monotonic() - program.seen_alive >= tracker_patience
  was_killed or may_have_given_up or @is_any_undying()
}

// The suspects that no longer have to wait, and whether that's because a stray was given up on.
pub data Sweep { gone: List<Id> = [], is_stray_left: Bool = false }

// Nothing says which process left a stray, so all the suspects wait for all the strays. Each stray
// is passed to `announce` before it's first killed, along with the latest suspect.
pub fn Strays.sweep(edit self, announce: fn(Id, Int)) -> Sweep {
  latest = @suspects.last() else return Sweep {}
  fate = @kill_all(@deadline, pid => announce(latest, pid))
  if fate is :dying { return Sweep {} }
  if fate is :given_up { @has_warned = true }
  Sweep { gone: replace(edit @suspects, []), is_stray_left: fate is :given_up }
}

type Fate = gone | dying | given_up

// They may leave orphans in turn, so this has to be called again for as long as they're dying.
fn Strays.kill_all(edit self, deadline: MonotonicTime, announce: fn(Int)) -> Fate {
  (adopted, unreaped) = orphans() else return :given_up
  running = adopted.filter(pid => @known.get(pid) is none | some(:dying))
  for pid in running {
    if not @known.has(pid) { announce(pid) }
    @known[pid] = :dying
    Killer.kill(pid)
  }

  // One that has just died may have left orphans since they were listed.
  dead = unreaped.filter(pid => not @is_neighbor(pid))
  for pid in dead {
    reap(pid)
    @known.swap_remove(pid)
  }

  if running.is_empty() and dead.is_empty() { return :gone }
  if Clock.monotonic() < deadline { return :dying }
  for pid in running.filter(pid => not dead.has(pid)) { @known[pid] = :undying }
  :given_up
}

// Lists those that are running, and then those that have died. One may be in both.
fn orphans() -> (List<Int>, List<Int>)? {
  :ok(running) = Exec.adopted() else return none
  :ok(dead) = Exec.unreaped() else return none
  (running, dead)
}

fn reap(pid: Int) {
  if Exec.take_adopted(pid) is :ok(child) {
    _ = tasks.limit_waits(time_to_die, () => exec.wait_for_end(child))
  }
}
