// The saved holds, which are the names in FOLDER/holds.json.
import error
import file_details
import io
import json { Json }
import system

data File { held: List<Text> }

File is Json { is_saved = true }

// Only a folder that has nothing of that name has no holds. Any other trouble may be hiding one.
pub fn load(folder: Path) -> Set<Text> {
  path: Path = "{folder}/holds.json"
  file = {
    if io.stat_no_follow(path) is none { return Set() }
    json.decode_saved<File>(io.read(path))
  } catch e {
    fail error.other(match e {
      io.Error(cause) => "can't read the saved holds: {system.unquoted_line(cause.unquoted())}"
      json.Error(cause) => "can't read the saved holds: holds.json: {cause}"
    })
  }

  Set.of(file.held)
}

// Callers have to take turns. After a failure, the file may have either the old names or the new.
//
// Several users may hold and release, so the file has to be one that any of them can read and
// replace. `io.save` would refuse to replace another user's.
pub fn save(folder: Path, names: Set<Text>) {
  draft: Path = "{folder}/holds.new"
  io.remove(draft, durable: false)
  file = io.create_new(draft, replacing: none)
  file_details.set_metadata(file, mode: 0o644) catch _ {}  // Some disks have no modes.
  file.add(json.encode(File { held: names.keys() }) + "\n")
  file.sync()
  file.close()
  io.rename(draft, "{folder}/holds.json")
}
