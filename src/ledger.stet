// A running supervisor's saved holds. A slow disk holds up only the commands that are saving.
import cores
import semaphore { Semaphore }
import ./holds
import ./home { Home }

pub locked port Ledger = HeldNames { add, remove, all, handle_turn }

// These are the names that should be in the file.
pub type HeldNames { names: Set<Text>, turns: Semaphore }

pub fn HeldNames.new(take names: Set<Text>) -> HeldNames {
  HeldNames { names, turns: Semaphore.new(1) }
}

pub fn HeldNames.add(edit self, name: Str) { @names.add(name) }

pub fn HeldNames.remove(edit self, name: Str) { @names.swap_remove(name) }

pub fn HeldNames.all(self) -> Set<Text> { @names }

pub fn HeldNames.handle_turn(edit self, request: semaphore.Request) -> semaphore.Response {
  @turns.handle(request)
}

// Changes are saved one at a time, and that has to be in the order that the event loop got them. So
// call this straight after posting the order, with no wait in between.
pub fn in_turn<R: Owned>(change: fn() -> R) -> R {
  semaphore.with_permit_from(request => Ledger.handle_turn(request), change) catch _ {
    panic("a change is never canceled")
  }
}

// A save goes by the path, so it would replace another folder's holds, and leave this one's.
const moved = "the supervisor's folder was moved or replaced"

// Returns what went wrong, if anything. The name is then saved along with the next change.
pub fn save_hold(home: Home, name: Str) -> Text? {
  claim before holds.save(_, _) { last Home.has_moved returned false }
  claim if result is none {
    holds.save returned _ and after holds.save(_, _) returned _ { Home.has_moved returned false }
  }

  Ledger.add(name)
  names = Ledger.all()
  if home.has_moved() { return moved }
  cores.without_blocking(() => holds.save(home.path, names)) catch e { return "{e}" }
  if home.has_moved() { moved } else { none }
}

// Saves a release, and then has `finish` make it take effect. Each returns why it didn't, if it
// didn't, and the hold is then still saved.
pub fn save_release(home: Home, name: Str, finish: fn() -> Text?) -> Text? {
  if home.has_moved() { return moved }
  folder = home.path
  names = Ledger.all()
  cores.without_blocking(() => holds.save_without(folder, names, name)) catch e {
    return "it couldn't be saved: {e}"
  }

  if finish() is some(refusal) {
    cores.without_blocking(() => holds.put_back(folder)) catch e { return "{refusal}, and {e}" }
    return refusal
  }

  Ledger.remove(name)
  cores.without_blocking(() => holds.tidy(folder)) catch _ {}
  none
}
