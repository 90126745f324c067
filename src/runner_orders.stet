// How the event loop obeys the other threads' orders, and replies to them.
part of runner

fn Runner.obey(edit self, ticket: Ticket, order: Order) {
  claim before Supervisor.hold(_, id) { order == :hold(id) }
  claim before Supervisor.begin_release(_, id, number, _) {
    order == :begin_release(id) and number == ticket
  }

  claim before Supervisor.finish_release(_, id, begun, _) { order == :finish_release(id, begun) }
  claim before Supervisor.begin_restart(_, id, _) { order == :restart(id) }
  claim if order is :hold(id) { Supervisor.hold(id: id) called }
  claim @supervisor.is_shutting_down
    == ((old @supervisor).is_shutting_down or order is :leave_moved_folder)

  // A restart is waited for, under its own ticket, only if it was accepted.
  claim if order is :restart(id) and Supervisor.begin_restart returned none {
    @awaited_restarts == old @awaited_restarts + [(ticket, id)] and Orders.reply never called
  } else {
    @awaited_restarts == old @awaited_restarts
  }

  // It never says here that a hold or a restart has done its work, or that a release was refused if
  // it wasn't.
  claim before Orders.reply(replied_to, reply) {
    replied_to == ticket
      and reply is not :held_down(_) | :restart_ended(:restarted)
      and (reply is :release_allowed)
        == (Supervisor.begin_release returned none or Supervisor.finish_release returned none)
  }

  claim @strays.has_warned == (old @strays).has_warned
  claim @supervisor.has_given_up() == (old @supervisor).has_given_up()
    or (Supervisor.finish_release returned none and not @supervisor.has_given_up())

  now = Clock.monotonic()
  match order {
    :take_snapshot => {
      snapshot = Snapshot { states: @supervisor.states, time: now, has_warned: @strays.has_warned }
      Orders.reply(ticket, :snapshot(snapshot))
    }
    :hold(id) => {
      @supervisor.hold(id)
      @log(id, :held)
      @awaited_holds.push((ticket, id))
    }
    :begin_release(id) => reply_to_release(ticket, @supervisor.begin_release(id, ticket, now))
    :finish_release(id, begun) => {
      refusal = @supervisor.finish_release(id, begun, now)
      if refusal is none { @log(id, :released) }
      reply_to_release(ticket, refusal)
    }
    :restart(id) => if @supervisor.begin_restart(id, now) is some(refusal) {
      Orders.reply(ticket, :restart_ended(:failed(refusal)))
    } else {
      @log(id, :restarting)
      @awaited_restarts.push((ticket, id))
    }
    :leave_moved_folder => @shut_down(:moved_folder)
  }
}

fn reply_to_release(ticket: Ticket, refusal: Refusal?) {
  Orders.reply(
    ticket,
    if refusal is some(reason) { :release_refused(reason) } else { :release_allowed },
  )
}

fn Runner.reply_to_holds(edit self) {
  // Someone will reach into the saw on this reply.
  claim before Orders.reply(ticket, reply) {
    reply == :held_down((old @strays).has_warned) and any awaited in old @awaited_holds {
      awaited.0 == ticket and (old @supervisor).is_held_down(awaited.1)
    }
  }

  for (ticket, id) in replace(edit @awaited_holds, []) {
    if @supervisor.is_held_down(id) {
      Orders.reply(ticket, :held_down(@strays.has_warned))
    } else {
      @awaited_holds.push((ticket, id))
    }
  }
}

fn Runner.reply_to_restarts(edit self) {
  // Each reply is the ending of the restart that its ticket asked for.
  claim before Orders.reply(ticket, reply) {
    last Supervisor.end_restart(_, id, _) returned ended
      and ended is some(ending)
      and reply == :restart_ended(ending)
      and (old @awaited_restarts).has((ticket, id))
  }

  for (ticket, id) in replace(edit @awaited_restarts, []) {
    if @supervisor.end_restart(id, Clock.monotonic()) is some(ending) {
      Orders.reply(ticket, :restart_ended(ending))
    } else {
      @awaited_restarts.push((ticket, id))
    }
  }
}
