// A running supervisor's saved holds. A slow disk holds up only the commands that are saving.
import cores
import semaphore { Semaphore }
import ./holds

pub locked port Ledger = HeldNames { add, all, handle_turn }

// These are the names that should be in the file.
pub type HeldNames { names: Set<Text>, turns: Semaphore }

pub fn HeldNames.new(take names: Set<Text>) -> HeldNames {
  HeldNames { names, turns: Semaphore.new(1) }
}

pub fn HeldNames.add(edit self, name: Str) { @names.add(name) }

pub fn HeldNames.all(self) -> Set<Text> { @names }

pub fn HeldNames.handle_turn(edit self, request: semaphore.Request) -> semaphore.Response {
  @turns.handle(request)
}

// Changes are saved one at a time, and that has to be in the order that the event loop got them. So
// call this straight after posting the order, with no wait in between.
pub fn in_turn<R: Owned>(change: fn() -> R) -> R {
  semaphore.with_permit_from(request => Ledger.handle_turn(request), change) catch _ {
    panic("a change is never canceled")
  }
}

// Returns what went wrong, if anything. The name is then saved along with the next change.
pub fn save_hold(folder: Path, name: Str) -> Text? {
  Ledger.add(name)
  names = Ledger.all()
  cores.without_blocking(() => holds.save(folder, names)) catch e { return "{e}" }
  none
}
