// Carries orders to the event loop from the desk's thread and the lookout's, and the replies back.
// The loop takes them in the order that they were posted, and never waits for either thread.
import tasks
import ./plan { Id }
import ./status { Snapshot }
import ./supervisor { Refusal, RestartEnding }

pub type Order =
  | take_snapshot
  | hold(Id)
  | begin_release(Id)
  | finish_release(Id, begun: Ticket)
  | restart(Id)
  | leave_moved_folder  // This one is the lookout's, and gets no reply.

pub type Reply =
  | snapshot(Snapshot)
  | held_down(has_warned: Bool)  // This comes once the process and its dependents have gone.
  | release_allowed
  | release_refused(Refusal)
  | restart_ended(RestartEnding)  // A refusal is a failure that comes at once.

// Each order has a number of its own, which its reply is kept under.
pub type Ticket = Int

pub locked port Orders = Board { post, next, has_next, reply, collect, close, is_closed, changed }

pub type Board {
  last_ticket: Ticket = 0,
  unread: Deque<(Ticket, Order)> = Deque(),
  replies: Map<Ticket, Reply> = Map(),
  has_closed: Bool = false,
  notify: tasks.Notify,
}

pub fn Board.new() -> Board { Board { notify: tasks.Notify.new() } }

pub fn Board.post(edit self, order: Order) -> Ticket {
  @last_ticket += 1
  @unread.push_back((@last_ticket, order))
  @notify.wake_all()
  @last_ticket
}

pub fn Board.next(edit self) -> (Ticket, Order)? { @unread.pop_front() }

pub fn Board.has_next(self) -> Bool { not @unread.is_empty() }

pub fn Board.reply(edit self, ticket: Ticket, take reply: Reply) {
  @replies[ticket] = reply
  @notify.wake_all()
}

pub fn Board.collect(edit self, ticket: Ticket) -> Reply? { @replies.swap_remove(ticket) }

// The event loop has ended, so there will be no more replies.
pub fn Board.close(edit self) {
  @has_closed = true
  @notify.wake_all()
}

pub fn Board.is_closed(self) -> Bool { @has_closed }

pub fn Board.changed(self) -> tasks.Notify { @notify }

pub fn wait_for_order() { _ = Orders.changed().wait_until(() => Orders.has_next()) }

pub fn wait_for_close() { _ = Orders.changed().wait_until(() => Orders.is_closed()) }

// Returns none if the event loop ended without replying, or the task was canceled.
pub fn wait_for_reply(ticket: Ticket) -> Reply? {
  var found: Reply? = none
  _ = Orders.changed().wait_until(() => {
    was_closed = Orders.is_closed()  // The last reply may come just before the close.
    found = Orders.collect(ticket)
    found is not none or was_closed
  })

  found
}
