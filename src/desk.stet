// Serves the operator's commands. It has a thread of its own, so that no command and no disk can
// hold up the event loop.
import error
import net
import sockets { Sockets }
import tasks
import ./orders { Orders }
import ./plan { Plan }
import ./protocol { Greeting }
import ./status

// Any more wait their turn, so that they can't use up the descriptors that a start needs.
const max_clients = 256

// Returns once the event loop has ended.
pub fn serve(folder: Path, plan: Plan) {
  listener = open(folder) catch e {
    Log.line("supervisor: commands won't work, since there's no socket in {folder.display()}: {e}")
    return
  }

  tasks.cancel_when(
    () => tasks.workers(max_clients, () => listener.next_client(), client => attend(client, plan)),
    () => orders.wait_for_close(),
  )
}

// Whoever can reach the socket may ask for the status.
fn open(folder: Path) -> net.Conn {
  listener = net.listen_at("{folder}/socket")
  if Sockets.set_permissions(listener, 0o666, none, none) is :failed(e) { fail error.other("{e}") }
  listener
}

fn attend(client: net.Conn, plan: Plan) {
  some(:seen(snapshot)) = orders.wait_for_reply(Orders.post(:look)) else return
  greeting = Greeting { status: status.lines(plan, snapshot) }
  tasks.limit_waits(protocol.patience, () => protocol.send(client, greeting)) catch _ {}
}
