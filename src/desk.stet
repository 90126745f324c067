// Serves the operator's commands. It has a thread of its own, so that no command and no disk can
// hold up the event loop.
import error
import net
import sockets { Sockets }
import tasks
import ./holds
import ./home { Home }
import ./ledger
import ./orders { Orders, Ticket }
import ./passes { Pass }
import ./plan { Id, Plan }
import ./protocol { Answer, Greeting, Peer, Request, Verb, patience }
import ./status { Snapshot }
import ./supervisor { Refusal }

// Any more wait their turn, so that they can't use up the descriptors that a start needs.
const max_clients = 256

// A request has only a verb and two numbers.
const max_request_bytes = 64

data Desk { home: Home, plan: Plan }

// Returns once the event loop has ended, and each request that was taken has been answered.
pub fn serve(home: Home, plan: Plan) {
  claim never uses files except [
    Home.has_moved,
    holds.save,
    holds.save_without,
    holds.put_back,
    holds.tidy,
    passes.was_shown,
  ]

  listener = open(home.path) catch e {
    Log.line(
      "supervisor: commands won't work, since there's no socket in {home.path.display()}: {e}"
    )
    return
  }

  desk = Desk { home, plan }
  tasks.cancel_when(
    () => tasks.workers(max_clients, () => listener.next_client(), client => desk.attend(client)),
    () => orders.wait_for_close(),
  )
}

// Whoever can reach the socket may ask for the status. Anything more may need a pass.
fn open(folder: Path) -> net.Conn {
  listener = net.listen_at("{folder}/socket")
  if Sockets.set_permissions(listener, 0o666, none, none) is :failed(e) { fail error.other("{e}") }
  listener
}

// Waits for the event loop to come round. Returns none if it has ended.
fn take_snapshot() -> Snapshot? {
  if orders.wait_for_reply(Orders.post(:take_snapshot)) is some(:snapshot(snapshot)) {
    snapshot
  } else {
    none
  }
}

fn Desk.attend(self, take conn: net.Conn) {
  snapshot = take_snapshot() else return
  var client = Peer.new(conn, max_request_bytes)
  greeting = Greeting {
    names: @plan.entries.map(entry => Text(entry.name)),
    status: status.lines(@plan, snapshot),
    pass: passes.demand(client.conn),
  }

  greeted = Clock.monotonic()
  request = tasks.limit_waits(patience, () => {
    if client.send(greeting) { client.receive<Request>() } else { none }
  })

  // Not even the end of a shutdown may leave a change half made, or a command with no answer.
  tasks.uncanceled(forever, () => {
    answer = if request is some(asked) {
      @answer(asked, greeted, greeting.pass, edit client)
    } else {
      Answer.not_taken
    }

    _ = tasks.limit_waits(patience, () => client.send(answer))
    Net.close(client.conn)
  })
}

fn Desk.answer(
  self,
  request: Request,
  greeted: MonotonicTime,
  demanded: Pass?,
  edit client: Peer,
) -> Answer {
  claim before Orders.post(_) { demanded is none or passes.was_shown returned true }

  // Nothing is changed for a request that wasn't taken in its time.
  claim before Orders.post(order) {
    order is :take_snapshot or take_request(deadline: greeted + request.time_left) returned true
  }

  if demanded is some(pass) and not passes.was_shown(@home.path, pass) {
    return :failed("only a user who may write to the folder can do that")
  }

  if request.id >= @plan.entries.size { return :failed("there's no such process") }
  if not take_request(edit client, greeted + request.time_left) { return :not_taken }
  match request.verb {
    :hold => @hold(request.id)
    :release => @release(request.id, client.conn)
    :restart => @restart(request.id)
  }
}

// The event loop may have stalled since the greeting, so it has to show again that it's running.
fn take_request(edit client: Peer, deadline: MonotonicTime) -> Bool {
  claim before Peer.say_taken(_, _) {
    take_snapshot returned some(_) and last Clock.monotonic returned now and now < deadline
  }

  claim result == Peer.say_taken returned true

  take_snapshot() is not none and Clock.monotonic() < deadline and client.say_taken(deadline)
}

// It takes effect at once, and doesn't wait for the save.
fn Desk.hold(self, id: Id) -> Answer {
  claim before ledger.save_hold(_, name) {
    Orders.post(order: :hold(id)) called and name == @plan.entries[id].name
  }

  // It succeeds only once it's saved, they've all gone, and there has been no warning of a stray.
  claim if result is :done {
    ledger.save_hold returned none
      and last Orders.post returned posted
      and orders.wait_for_reply(ticket: posted) returned some(:held_down(false))
  }

  ticket = Orders.post(:hold(id))
  trouble = ledger.in_turn(() => ledger.save_hold(@home, @plan.entries[id].name))
  some(:held_down(has_warned)) = orders.wait_for_reply(ticket) else return :not_taken

  var troubles = List<Text>()
  if has_warned { troubles.push("something may still be running") }
  if trouble is some(cause) { troubles.push("it couldn't be saved: {cause}") }
  if troubles.is_empty() { :done } else { :failed("it's in effect, but {troubles.join(", and ")}") }
}

// It takes effect only once it has been saved, and if the command is still there to hear of it.
fn Desk.release(self, id: Id, client: net.Conn) -> Answer {
  claim before Orders.post(order) { order is :begin_release(_) or holds.save_without returned _ }

  begun = Orders.post(:begin_release(id))
  refusal = ledger.in_turn(() => {
    @wait_for_verdict(begun) else ledger.save_release(@home, @plan.entries[id].name, () => {
      if Net.peek(client) is not :quiet { return "the command has ended" }
      @wait_for_verdict(Orders.post(:finish_release(id, begun)))
    })
  })

  if refusal is some(reason) { :failed(reason) } else { :done }
}

// Returns none if the event loop allows this half of a release, and otherwise says why not.
fn Desk.wait_for_verdict(self, ticket: Ticket) -> Text? {
  match orders.wait_for_reply(ticket) {
    some(:release_allowed) => none
    some(:release_refused(refusal)) => @describe(:release, refusal)
    none => @describe(:release, :shutting_down)
    some(_) => panic("that's the reply to another kind of order")
  }
}

// It saves nothing, so it doesn't wait for a turn, and it goes on even if the command has ended.
fn Desk.restart(self, id: Id) -> Answer {
  claim never uses files
  claim before Orders.post(order) { order == :restart(id) and Orders.post never called }
  claim (result is :done)
    == (last Orders.post returned posted
      and orders.wait_for_reply(ticket: posted) returned some(:restart_ended(:restarted)))

  match orders.wait_for_reply(Orders.post(:restart(id))) {
    some(:restart_ended(:restarted)) => :done
    some(:restart_ended(:failed(refusal))) => :failed(@describe(:restart, refusal))
    none => :failed(@describe(:restart, :shutting_down))
    some(_) => panic("that's the reply to another kind of order")
  }
}

fn Desk.describe(self, verb: Verb, refusal: Refusal) -> Text {
  // A release only minds what's in the way of a start if the process has `manual_start`.
  lead = if verb is :release { "it can't start at once, since " } else { "" }
  match refusal {
    :shutting_down => "the supervisor is shutting down"
    :held(held) => "{lead}{@plan.entries[held].name} is held"
    :need_restarting(needed) => "{lead}{@plan.entries[needed].name} is being restarted"
    :needs_not_running(needs) if verb is :release => "{lead}it's waiting for {@plan.names(needs)}"
    :needs_not_running(needs) => "it would have to wait for {@plan.names(needs)}"
    :not_held => "it's neither held nor given up on"
    :yet_to_go(other) => "{@plan.entries[other].name} has yet to go"
    :overtaken => "it was held again, or released by another command, while this was being saved"
    :delayed(left) => "{lead}its restart delay has {left.float_seconds().to_fixed(3)}s to run"
    :under_way => "it's already being restarted"
    :manual_start => "it has manual_start, so only a release can start it"
    :out_of_restarts => "it has failed, and has no restarts left"
    :new_copy_failed => "its new copy exited or went quiet before its first heartbeat"
  }
}
