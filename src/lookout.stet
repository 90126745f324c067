// Commands and other supervisors look for this one by its folder's path, but its locks, its socket
// and its saved holds go wherever the folder does. So if the path leads elsewhere, the supervisor
// shuts down, and meanwhile it takes over whatever folder is there.
import cores
import file_details
import tasks
import ./holds
import ./home { Home }
import ./ledger { Ledger }
import ./locks { Locks }
import ./orders { Orders }

const interval = 50ms

// A stuck disk holds up the exit for this long.
const time_for_last_check = 200ms

// Returns once the event loop has ended.
pub fn watch(home: Home) {
  claim never uses files except [files.read, locks.for_replacement, holds.save]

  var has_moved = false, taken = List<Locks>()
  tasks.cancel_when(
    () => while tasks.sleep(interval) is :woke {
      if not home.has_moved() { continue }
      if not has_moved { _ = Orders.post(:leave_moved_folder) }
      has_moved = true
      take_over(home, edit taken) catch _ {}  // It's tried again next time.
    },
    () => orders.wait_for_close(),
  )

  if has_moved or tasks.limit_waits(time_for_last_check, () => home.has_moved()) {
    take_over(home, edit taken) catch e {
      if not Ledger.all().is_empty() {
        Log.line("supervisor: its holds couldn't be added to what's now {home.path.display()}: {e}")
      }
    }
  }
}

// Locks any other folder that's at the path now. That may be a copy from before a hold was given,
// so this also adds the supervisor's holds to its own.
fn take_over(home: Home, edit taken: List<Locks>) {
  claim before holds.save(_, saved) {
    last holds.load returned theirs
      and last Ledger.all returned ours
      and every name: Text { saved.has(name) == (theirs.has(name) or ours.has(name)) }
  }

  there = cores.without_blocking(() => file_details.metadata(home.path, follow: true)) else return
  if there.is_same_file(home.folder) { return }
  if not taken.any(kept => kept.folder_details.is_same_file(there)) {
    taken.push(cores.without_blocking(() => locks.for_replacement(home.path)))
  }

  theirs = cores.without_blocking(() => holds.load(home.path))
  ours = Ledger.all()
  if not theirs.has_all(ours) {
    both = theirs.union(ours)
    cores.without_blocking(() => holds.save(home.path, both))
  }
}
