// The saved holds, which are the names in FOLDER/holds.json.
import error
import file_details
import io
import json { Json }
import system
import ./plan { Plan }

data File { held: List<Text> }

File is Json { is_saved = true }

// Only a folder that has nothing of that name has no holds. Any other trouble may be hiding one.
pub fn load(folder: Path) -> Set<Text> {
  path: Path = "{folder}/holds.json"
  file = {
    if io.stat_no_follow(path) is none { return Set() }
    json.decode_saved<File>(io.read(path))
  } catch e {
    fail error.other(match e {
      io.Error(cause) => "can't read the saved holds: {system.unquoted_line(cause.unquoted())}"
      json.Error(cause) => "can't read the saved holds: holds.json: {cause}"
    })
  }

  Set.of(file.held)
}

// Returns the held names that no process has, in byte order.
pub fn unlisted(held: Set<Text>, plan: Plan) -> List<Text> {
  claim every name: Text {
    result.has(name) == (held.has(name) and every entry in plan.entries { entry.name != name })
  }

  held.keys().filter(name => not plan.entries.any(entry => entry.name == name)).sorted()
}

// Loads the holds for a plan that's to be run. It fails if one names no process, since that may be
// a held saw that has been renamed.
pub fn load_for(folder: Path, plan: Plan) -> Set<Text> {
  claim if succeeds { last load returned saved and identical(saved, result) }

  held = load(folder)
  names = unlisted(held, plan)
  if not names.is_empty() {
    advice: LogLine = "If it was renamed, --hold the new name. Then --release the old one"
    fail error.other(
      "held, but not in processes.json: {system.unquoted_line(names.join(", "))}. {advice}"
    )
  }

  held
}

// Callers have to take turns. After a failure, the file may have either the old names or the new.
pub fn save(folder: Path, names: Set<Text>) {
  write_draft("{folder}/holds.new", names)
  io.rename("{folder}/holds.new", "{folder}/holds.json")
}

// Saves a release. A save can fail after it has replaced the file, and the disk may then take no
// more writes. So the old names are written first, and only need renaming to be put back.
pub fn save_without(folder: Path, names: Set<Text>, name: Str) {
  write_draft("{folder}/holds.old", names)
  save(folder, Set.of(names.keys().filter(other => other != name))) catch e {
    put_back(folder)
    fail e
  }
}

pub data NotPutBack {}

pub NotPutBack is Shown {
  fn text(self) -> LogLine {
    "the disk is failing, and the hold may be lost at the next start"
  }
}

// Undoes the last `save_without`.
pub fn put_back(folder: Path) {
  io.rename("{folder}/holds.old", "{folder}/holds.json", durable: false) catch _ {
    fail NotPutBack {}
  }

  io.sync(folder) catch _ {}
}

// Ends the chance to undo it.
pub fn tidy(folder: Path) {
  io.remove("{folder}/holds.old", durable: false) catch _ {}
}

// Several users may hold and release, so the file has to be one that any of them can read and
// replace. `io.save` would refuse to replace another user's.
fn write_draft(path: Path, names: Set<Text>) {
  io.remove(path, durable: false)
  file = io.create_new(path, replacing: none)
  file_details.set_metadata(file, mode: 0o644) catch _ {}  // Some disks have no modes.
  file.add(json.encode(File { held: names.keys() }) + "\n")
  file.sync()
  file.close()
}
