// Shows that a command's user may write to the folder. The supervisor picks a name that nobody can
// guess, and the command makes an empty file of that name. So it's the system that decides, with
// all its rules about groups and ACLs.
import codec
import cores
import io
import net
import sockets { Sockets }
import unix { FileInfo, Process }

pub type Pass = Text

fn path_of(folder: Path, pass: Pass) -> Path { "{folder}/pass-{pass}" }

// Root and the supervisor's own user, who made the socket there, don't need one. So their holds
// take effect even when the disk will take no file.
pub fn demand(client: net.Conn) -> Pass? {
  if Sockets.peer_credentials(client) is :known(peer) {
    if peer.user == 0 or peer.user == Process.user() { return none }
  }

  new_pass()
}

fn new_pass() -> Pass { codec.hex(Random.bytes(16)) }

// A release's save shows that even root or the supervisor's own user may write to the folder. A
// restart saves nothing, so its command asks the system, and short of a yes, has to make a pass.
pub fn demand_of_self(folder: Path) -> Pass? {
  if FileInfo.check_access(folder, :write) is :done { none } else { new_pass() }
}

// The command's side. It has the file there while `ask` runs.
pub fn show<R: Owned>(folder: Path, demanded: Pass?, ask: fn() -> R) -> R {
  pass = demanded else return ask()
  io.create_new(path_of(folder, pass), replacing: none).close()
  answer = ask()
  io.remove(path_of(folder, pass), durable: false) catch _ {}
  answer
}

// The supervisor's side. It removes the file too, since the command may be interrupted.
pub fn was_shown(folder: Path, pass: Pass) -> Bool {
  cores.without_blocking(() => {
    is_there = io.exists(path_of(folder, pass))
    io.remove(path_of(folder, pass), durable: false) catch _ {}
    is_there
  }) catch _ {
    false
  }
}
