// A second supervisor would start a second saw, so each takes two locks, which the system releases
// however it ends. The folder's holds even if the file `lock` is deleted, and that file's holds
// across a network share. A command that finds no supervisor shares them while it works.
import file_details
import io
import tasks
import unix { Metadata }

const retry_delay = 5ms
const silent_wait = 5s

pub type Locks { folder: io.Lock, file: io.File?, pub readonly folder_details: Metadata }

fn Locks.new(take folder: io.Lock, take file: io.File?) -> Locks {
  folder_details = file_details.metadata_of(folder.file)
  Locks { folder, file, folder_details }
}

// Returns none if another supervisor has the folder. If only commands do, it waits for them.
pub fn for_supervisor(folder: Path) -> Locks? {
  var warn_at = Clock.monotonic() + silent_wait
  loop {
    if try_exclusive(folder) is some(taken) { return taken }
    if for_command(folder) is none { return none }
    if Clock.monotonic() >= warn_at {
      Log.line("supervisor: waiting for a command that's using {folder.display()}")
      warn_at = MonotonicTime.distant_future()
    }

    _ = tasks.sleep(retry_delay)
  }
}

fn try_exclusive(folder: Path) -> Locks? {
  {
    folder_lock = io.lock("{folder}/", 0s)
    Locks.new(folder_lock, lock_file(folder))
  } catch io.Error { reason: :busy, .. } {
    none
  }
}

// Locks a folder that has taken the place of this supervisor's. That may be read-only, or its file
// may be a hard link to the one that's locked already, so the folder's own lock will do.
pub fn for_replacement(folder: Path) -> Locks {
  folder_lock = io.lock("{folder}/", 0s)
  file: io.File? = lock_file(folder) catch _ { none }
  Locks.new(folder_lock, file)
}

fn lock_file(folder: Path) -> io.File {
  file = io.open_to_write("{folder}/lock", durable: false)
  file.lock(0s)

  // Another user's command has to open it. If this fails, that command will say so.
  let_all_read(file) catch _ {}
  file
}

fn let_all_read(file: io.File) {
  file_details.set_metadata(file, mode: file_details.metadata_of(file).mode | 0o444)
}

// Returns none if a supervisor has the folder. Otherwise none can start until these are dropped.
pub fn for_command(folder: Path) -> Locks? {
  {
    folder_lock = io.lock("{folder}/", 0s, shared: true)

    // If a command made this file, the supervisor's user might not be able to write it.
    file = io.open("{folder}/lock") catch io.Error { reason: :missing, .. } {
      return Locks.new(folder_lock, none)
    }

    file.lock(0s, shared: true)
    Locks.new(folder_lock, file)
  } catch io.Error { reason: :busy, .. } {
    none
  }
}

// The same, for a command that changes the saved holds, so it's none while another is doing that.
// Commands mustn't wait in line with these locks shared, or a supervisor might never get them.
pub fn for_change(folder: Path) -> (Locks, io.File)? {
  kept = try for_command(folder)

  // On a local disk, it's enough to be able to read another user's file.
  path: Path = "{folder}/holds.lock"
  turn = io.open_to_write(path, durable: false) catch e {
    if e.reason is :denied and io.exists(path) { io.open(path) } else { fail e }
  }

  let_all_read(turn) catch _ {}
  turn.lock(0s) catch io.Error { reason: :busy, .. } { return none }
  (kept, turn)
}
