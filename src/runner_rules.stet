// The terms that the runner's claims are written in.
part of runner

spec fn signal_for(action: Action) -> unix.SignalKind? {
  match action {
    :stop(_) => :term
    :kill => :kill
    :start | :declare_quiet | :give_up | :hold_again => none
  }
}

spec fn was_carried_out(step: Step) -> Bool {
  match step.action {
    :start => Runner.start(id: step.id) called
    :stop(_) => Runner.send(id: step.id, signal: :term) called
    :kill => Runner.send(id: step.id, signal: :kill) called
    :give_up => narrator.say_given_up(id: step.id) called
    :declare_quiet | :hold_again => true
  }
}

spec fn has_listened_since_choosing() -> Bool {
  after Supervisor.next_step(_, _) returned _ { Runner.listen returned _ }
}

spec fn has_polled_since_listening() -> Bool {
  after Runner.listen(_, _, _) returned _ {
    Runner.poll_for_exits returned _ or Programs.begin_poll returned false
  }
}

spec fn was_each_event_handled() -> Bool {
  after children.Children<Id>.next(_) returned some(event) {
    match event {
      :output(id, bytes) => Runner.handle_output(id: id, bytes: bytes) called
      :exited(id, _) => Runner.handle_exit(id: id) called
      :error(_, _) | :writable(_) => false
    }
  }
}

spec fn was_asked_to_stop() -> Bool {
  any sockets.SignalQueue.next(_, _) returned some(signal) { signal is not :tstp }
}

spec fn was_any_given_up() -> Bool {
  any Supervisor.next_step(_, _) returned step { step?.action == :give_up }
}

// Only a give-up makes this true, and only a release makes it false again.
spec fn is_give_up_known(is_given_up: Bool) -> Bool {
  if is_given_up {
    was_any_given_up()
  } else {
    not was_any_given_up() or Supervisor.finish_release returned none
  }
}

spec fn has_chosen_since_obeying() -> Bool {
  after Runner.obey(_, _, _) returned _ { Supervisor.next_step returned _ }
}

spec fn may_have_left_strays() -> Bool { Strays.kill_all returned :given_up }
