// Decides when to start, stop and kill each process. It uses no ports: it's told what happened and
// when, and answers with steps for the runner to carry out.
import ./plan { Id, Plan }

pub type Phase =
  | down(not_before: MonotonicTime)
  | starting(deadline: MonotonicTime)  // It has yet to send its first heartbeat.
  | healthy(deadline: MonotonicTime)
  | quiet  // It missed its deadline, and hasn't been told to stop yet.
  | stopping(deadline: MonotonicTime)
  | killed
  | given_up

pub fn Phase.is_running(self) -> Bool {
  match self {
    :starting(_) | :healthy(_) | :quiet | :stopping(_) | :killed => true
    :down(_) | :given_up => false
  }
}

pub type Action = start | declare_quiet | stop(StopReason) | kill | give_up
pub type StopReason = lost_dependency(Id) | went_quiet | shutting_down
pub data Step { id: Id, action: Action }

pub data State {
  phase: Phase,
  // Whether it has exited unasked or gone quiet since it was last started. Only then does its next
  // start count as a restart, so that a failing pump doesn't use up the saw's restarts.
  has_failed: Bool = false,
  // When it was restarted. Those that have left its window are dropped at the next restart.
  restarts: List<MonotonicTime> = [],
}

pub type Supervisor {
  pub readonly plan: Plan,
  pub readonly states: List<State>,
  pub readonly is_shutting_down: Bool = false,
} where states.size == plan.entries.size

pub fn Supervisor.new(plan: Plan, now: MonotonicTime) -> Supervisor {
  Supervisor { plan, states: List.filled(plan.entries.size, State { phase: :down(now) }) }
}

pub fn Supervisor.phase(self, id: Id) -> Phase { @states[id].phase }

// A late heartbeat doesn't count, even if the delay was the supervisor's own, because there's no
// telling how long it sat in the pipe.
pub fn Supervisor.note_heartbeat(edit self, id: Id, now: MonotonicTime) {
  if @phase(id) is :starting(deadline) | :healthy(deadline) and now < deadline {
    @states[id].phase = :healthy(now + @plan.entries[id].heartbeat_timeout)
  }
}

// Notes that a process has gone, or couldn't be started.
pub fn Supervisor.note_exit(edit self, id: Id, now: MonotonicTime) {
  require @phase(id).is_running()

  if @phase(id) is :starting(_) | :healthy(_) { @states[id].has_failed = true }
  @states[id].phase = :down(now + @plan.entries[id].restart_delay)
}

pub fn Supervisor.shut_down(edit self) { @is_shutting_down = true }

pub fn Supervisor.is_finished(self) -> Bool {
  @is_shutting_down and not @states.any(state => state.phase.is_running())
}

pub fn Supervisor.has_given_up(self) -> Bool { @states.any(state => state.phase is :given_up) }

// Returns the most urgent step that's due, and from then on takes it as done.
pub fn Supervisor.next_step(edit self, now: MonotonicTime) -> Step? {
  step = try @choose_step(now)
  @apply(step, now)
  step
}

// Stops come before starts. Dependents are the first to stop, and the last to start.
fn Supervisor.choose_step(self, now: MonotonicTime) -> Step? {
  for id in reverse 0..@states.size {
    if @urgent_action(id, now) is some(action) { return Step { id, action } }
  }

  for id in 0..@states.size {
    if @may_start(id, now) { return Step { id, action: :start } }
  }

  none
}

fn Supervisor.urgent_action(self, id: Id, now: MonotonicTime) -> Action? {
  match @phase(id) {
    :starting(deadline) | :healthy(deadline) if now >= deadline => :declare_quiet
    :starting(_) | :healthy(_) | :quiet => :stop(try @reason_to_stop(id))
    :stopping(deadline) if now >= deadline => :kill
    :down(_) if @is_out_of_restarts(id, now) and not @is_shutting_down => :give_up
    :stopping(_) | :killed | :down(_) | :given_up => none
  }
}

fn Supervisor.reason_to_stop(self, id: Id) -> StopReason? {
  if @lost_dependency(id) is some(lost) { return :lost_dependency(lost) }

  // The pump is left alone until the saw has gone. Even a quiet one may still be pumping.
  reason: StopReason = if @phase(id) is :quiet {
    :went_quiet
  } else if @is_shutting_down {
    :shutting_down
  } else {
    return none
  }

  if @has_running_dependent(id) { none } else { reason }
}

fn Supervisor.is_out_of_restarts(self, id: Id, now: MonotonicTime) -> Bool {
  entry = @plan.entries[id]
  state = @states[id]
  state.has_failed
    and state.restarts.count(time => now - time < entry.restart_window) >= entry.max_restarts
}

// This is only asked when nothing is urgent, so no heartbeat is overdue and no give-up is due.
fn Supervisor.may_start(self, id: Id, now: MonotonicTime) -> Bool {
  @phase(id) is :down(not_before)
    and now >= not_before
    and not @is_shutting_down
    and @lost_dependency(id) is none
    and not @has_running_dependent(id)
}

fn Supervisor.lost_dependency(self, id: Id) -> Id? {
  for needed in @plan.needs[id] {
    if @phase(needed) is not :healthy(_) { return needed }
  }

  none
}

fn Supervisor.has_running_dependent(self, id: Id) -> Bool {
  any other in 0..@states.size { @phase(other).is_running() and @plan.needs[other].has(id) }
}

fn Supervisor.apply(edit self, step: Step, now: MonotonicTime) {
  entry = @plan.entries[step.id]
  edit state = @states[step.id]
  match step.action {
    :start => {
      if state.has_failed {
        state.restarts.retain(time => now - time < entry.restart_window)
        state.restarts.push(now)
      }

      state.phase = :starting(now + entry.startup_timeout)
      state.has_failed = false
    }
    :declare_quiet => {
      state.phase = :quiet
      state.has_failed = true
    }
    :stop(_) => state.phase = :stopping(now + entry.grace_period)
    :kill => state.phase = :killed
    :give_up => state.phase = :given_up
  }
}

// When no step is due, this returns the first time that one may be, if nothing happens meanwhile.
pub fn Supervisor.wake_time(self, now: MonotonicTime) -> MonotonicTime {
  var earliest = MonotonicTime.distant_future()
  for state in @states {
    if state.phase is :down(due) | :starting(due) | :healthy(due) | :stopping(due) and due > now {
      earliest = min(earliest, due)
    }
  }

  earliest
}
