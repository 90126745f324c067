// The terms that the Supervisor's claims are written in. They call none of its code, so that one
// slip can't change both a decision and the rule that checks it.
part of supervisor

spec fn is_gone(state: State) -> Bool { state.phase is :down(_) | :given_up(_) }

spec fn is_down_unheld(state: State) -> Bool { is_gone(state) and not state.is_held }

// It's running, and hasn't been told to stop.
spec fn is_left_to_run(state: State) -> Bool { state.phase is :starting(_) | :healthy(_) | :quiet }

// Its latest heartbeat is recent enough.
spec fn is_beating(state: State, now: MonotonicTime) -> Bool {
  state.phase is :healthy(deadline) and now < deadline
}

spec fn is_on_time(state: State, now: MonotonicTime) -> Bool {
  is_beating(state, now) or (state.phase is :starting(deadline) and now < deadline)
}

spec fn is_overdue(state: State, now: MonotonicTime) -> Bool {
  state.phase is :starting(_) | :healthy(_) and not is_on_time(state, now)
}

spec fn has_outlasted_grace(state: State, now: MonotonicTime) -> Bool {
  state.phase is :stopping(deadline) and deadline <= now
}

spec fn time_of(state: State) -> MonotonicTime? {
  if state.phase is :down(time) | :starting(time) | :healthy(time) | :stopping(time) {
    time
  } else {
    none
  }
}

spec fn phase_after_exit(was: State, left: Remains, entry: Entry, now: MonotonicTime) -> Phase {
  match left {
    :helpers if is_left_to_run(was) => :stopping(now + entry.grace_period)
    :helpers => was.phase
    :strays => :dying
    :nothing => :down(now + entry.restart_delay)
  }
}

spec fn is_failure_marked(state: State) -> Bool {
  match state.phase {
    :starting(_) | :healthy(_) => not state.has_failed
    :quiet | :given_up(_) => state.has_failed
    :down(_) | :stopping(_) | :dying => true
  }
}

// It's healthy, or else it or something that it needs has failed, and it hasn't been started again.
spec fn is_up_barring_failure(plan: Plan, states: [State], id: Int) -> Bool {
  match states[id].phase {
    :healthy(_) => true
    :starting(_) => false
    else => states[id].has_failed or any needed in plan.needs[id] { states[needed].has_failed }
  }
}

spec fn are_needs_beating(s: Supervisor, id: Int, now: MonotonicTime) -> Bool {
  every needed in s.plan.needs[id] { is_beating(s.states[needed], now) }
}

// A Plan has no two entries of one name, so there's no doubt which process this is about.
spec fn is_name_beating(s: Supervisor, name: Str, now: MonotonicTime) -> Bool {
  any id in 0..s.states.size {
    s.plan.entries[id].name == name and is_beating(s.states[id], now)
  }
}

spec fn are_dependents_gone(s: Supervisor, id: Int) -> Bool {
  every other in 0..s.states.size {
    if s.plan.needs[other].has(id) { is_gone(s.states[other]) }
  }
}

// It's held, or something that it needs is.
spec fn is_under_hold(s: Supervisor, id: Int) -> Bool {
  s.states[id].is_held or any needed in s.plan.needs[id] { s.states[needed].is_held }
}

// An operator has asked for its restart, and the new copy has yet to start.
spec fn awaits_restart(state: State) -> Bool { state.restart_stage is some(:accepted) }

spec fn has_restarting_need(s: Supervisor, id: Int) -> Bool {
  any needed in s.plan.needs[id] { awaits_restart(s.states[needed]) }
}

// It's to be stopped once its dependents have gone.
spec fn is_unwanted(s: Supervisor, id: Int) -> Bool {
  s.is_shutting_down
    or s.states[id].phase is :quiet
    or is_under_hold(s, id)
    or awaits_restart(s.states[id])
    or has_restarting_need(s, id)
}

// It has failed, and its window is already full of restarts.
spec fn restarts_too_often(s: Supervisor, id: Int, now: MonotonicTime) -> Bool {
  entry = s.plan.entries[id]
  s.states[id].has_failed
    and s.states[id].restarts.count(time => now - time < entry.restart_window) >= entry.max_restarts
}

spec fn is_ready(s: Supervisor, id: Int, now: MonotonicTime) -> Bool {
  s.states[id].phase is :down(not_before)
    and not_before <= now
    and not s.is_shutting_down
    and not is_under_hold(s, id)
    and not has_restarting_need(s, id)
    and are_needs_beating(s, id, now)
    and are_dependents_gone(s, id)
    and not restarts_too_often(s, id, now)
}

spec fn needs_stopping(s: Supervisor, id: Int, now: MonotonicTime) -> Bool {
  is_left_to_run(s.states[id])
    and (not are_needs_beating(s, id, now) or (is_unwanted(s, id) and are_dependents_gone(s, id)))
}

// The log gives this reason. It blames a dependency that failed, and not one that was only stopped.
spec fn is_true_reason(s: Supervisor, id: Int, reason: StopReason) -> Bool {
  match reason {
    :lost_dependency(lost) => s.plan.needs[id].has(lost) and s.states[lost].has_failed
    :went_quiet => s.states[id].phase is :quiet and are_dependents_gone(s, id)
    :held(held) => (held == id or s.plan.needs[id].has(held))
      and s.states[held].is_held
      and are_dependents_gone(s, id)
    :restarting(named) => (named == id or s.plan.needs[id].has(named))
      and awaits_restart(s.states[named])
      and are_dependents_gone(s, id)
    :shutting_down => s.is_shutting_down and are_dependents_gone(s, id)
  }
}

spec fn needs_giving_up(s: Supervisor, id: Int, now: MonotonicTime) -> Bool {
  s.states[id].phase is :down(_) and restarts_too_often(s, id, now) and not s.is_shutting_down
}

// There's no shutdown, its delay is over, and all that it needs are beating and are staying up.
spec fn has_chance(s: Supervisor, id: Int, now: MonotonicTime) -> Bool {
  s.states[id].phase is :down(not_before) | :given_up(not_before)
    and not_before <= now
    and not s.is_shutting_down
    and are_needs_beating(s, id, now)
    and not has_restarting_need(s, id)
    and every needed in s.plan.needs[id] { not s.states[needed].is_held }
}

// It's started by hand, its release has begun or finished, and it can't start at once.
spec fn needs_holding_again(s: Supervisor, id: Int, now: MonotonicTime) -> Bool {
  s.plan.entries[id].manual_start
    and is_gone(s.states[id])
    and (s.states[id].release is not none or not s.states[id].is_held)
    and not has_chance(s, id, now)
}

spec fn is_allowed(s: Supervisor, step: Step, now: MonotonicTime) -> Bool {
  match step.action {
    :start => is_ready(s, step.id, now)
    :declare_quiet => is_overdue(s.states[step.id], now)
    :stop(reason) => needs_stopping(s, step.id, now) and is_true_reason(s, step.id, reason)
    :kill => has_outlasted_grace(s.states[step.id], now)
    :give_up => needs_giving_up(s, step.id, now)
    :hold_again => needs_holding_again(s, step.id, now)
  }
}

spec fn is_attended_to(s: Supervisor, id: Int, now: MonotonicTime) -> Bool {
  not is_overdue(s.states[id], now)
    and not needs_stopping(s, id, now)
    and not has_outlasted_grace(s.states[id], now)
    and not needs_giving_up(s, id, now)
    and not needs_holding_again(s, id, now)
}

spec fn is_at_rest(s: Supervisor, now: MonotonicTime) -> Bool {
  every id in 0..s.states.size { is_attended_to(s, id, now) and not is_ready(s, id, now) }
}

spec fn is_recorded(before: Supervisor, after: Supervisor, step: Step, now: MonotonicTime) -> Bool {
  entry = before.plan.entries[step.id]
  was = before.states[step.id]
  state = after.states[step.id]
  is_held = was.is_held or entry.manual_start
  match step.action {
    :start => {
      recent = was.restarts.filter(time => now - time < entry.restart_window)
      state.phase == :starting(now + entry.startup_timeout)
        and not state.has_failed
        and state.is_held == was.is_held
        and state.release == was.release
        and state.restart_stage == (if awaits_restart(was) { :started } else { was.restart_stage })
        and if was.has_failed {
          state.restarts == recent + [now]
        } else {
          state.restarts == was.restarts
        }
    }
    :declare_quiet => state == State { ..was, phase: :quiet, has_failed: true, is_held }
    :stop(_) => state == State { ..was, phase: :stopping(now + entry.grace_period), is_held }
    :kill => state == State { ..was, phase: :dying }
    :give_up => was.phase is :down(time) and state == State { ..was, phase: :given_up(time) }
    :hold_again => state == State { ..was, is_held: true, release: none }
  }
}

spec fn may_be_released(s: Supervisor, id: Int, now: MonotonicTime) -> Bool {
  (s.states[id].is_held or s.states[id].phase is :given_up(_))
    and not s.is_shutting_down
    and is_gone(s.states[id])
    and are_dependents_gone(s, id)
    and (has_chance(s, id, now) or not s.plan.entries[id].manual_start)
}

// Nothing is left of its past but its restart delay.
spec fn is_released(was: State, state: State) -> Bool {
  was.phase is :down(time) | :given_up(time)
    and state == State {
      phase: :down(time),
      has_failed: false,
      restarts: [],
      is_held: false,
      release: none,
    }
}

// Once it and its dependents have gone and its delay is over, it will start by the usual rules.
spec fn can_be_restarted(s: Supervisor, id: Int, now: MonotonicTime) -> Bool {
  not s.is_shutting_down
    and not s.plan.entries[id].manual_start
    and s.states[id].phase is not :given_up(_)
    and not restarts_too_often(s, id, now)
    and not is_under_hold(s, id)
    and not has_restarting_need(s, id)
    and are_needs_beating(s, id, now)
}

// It hasn't succeeded yet, and nothing has got in its way.
spec fn is_restart_on_course(s: Supervisor, id: Int, now: MonotonicTime) -> Bool {
  state = s.states[id]
  state.restart_stage is not some(:heard)
    and not (state.restart_stage is some(:started) and state.has_failed)
    and can_be_restarted(s, id, now)
}

spec fn stage_after_heartbeat(state: State) -> RestartStage? {
  if state.restart_stage is some(:started) { :heard } else { state.restart_stage }
}

spec fn is_stage_earned(was: State, state: State) -> Bool {
  state.restart_stage == was.restart_stage or match state.restart_stage {
    some(:accepted) => was.restart_stage is none
    some(:started) => awaits_restart(was) and is_gone(was) and state.phase is :starting(_)
    some(:heard) => was.restart_stage is some(:started) and state.phase is :healthy(_)
    none => true
  }
}

spec fn is_kept_down_as_before(was: State, state: State) -> Bool {
  (state.is_held or not was.is_held)
    and (state.phase is :given_up(_) or was.phase is not :given_up(_))
}

spec fn changes_only(before: Supervisor, after: Supervisor, id: Int) -> Bool {
  after.is_shutting_down == before.is_shutting_down and every other in 0..before.states.size {
    other == id or after.states[other] == before.states[other]
  }
}

// The rest only help the proof. A need may still be marked healthy after its deadline, until its
// own turn comes to be looked at.
spec fn are_needs_healthy(s: Supervisor, id: Int) -> Bool {
  every needed in s.plan.needs[id] { s.states[needed].phase is :healthy(_) }
}

spec fn has_nothing_urgent(s: Supervisor, id: Int, now: MonotonicTime) -> Bool {
  not is_overdue(s.states[id], now)
    and not has_outlasted_grace(s.states[id], now)
    and not needs_giving_up(s, id, now)
    and not needs_holding_again(s, id, now)
    and if is_left_to_run(s.states[id]) {
      are_needs_healthy(s, id) and not (is_unwanted(s, id) and are_dependents_gone(s, id))
    }
}
