// Decides when to start, stop and kill each process. It uses no ports: it's told what happened and
// when, and answers with steps for the runner to carry out.
part rules

import ./plan { Entry, Id, Plan }

pub type Phase =
  | down(not_before: MonotonicTime)
  | starting(deadline: MonotonicTime)  // It has yet to send its first heartbeat.
  | healthy(deadline: MonotonicTime)
  | quiet                              // It missed its deadline, and hasn't been told to stop yet.
  | stopping(deadline: MonotonicTime)  // It has been told to stop, or only its helpers are left.
  // What's left of it is being killed, since it outlasted its grace period or may have left strays.
  | dying
  | given_up(not_before: MonotonicTime)  // The time only matters once it's released.

pub fn Phase.is_running(self) -> Bool {
  match self {
    :starting(_) | :healthy(_) | :quiet | :stopping(_) | :dying => true
    :down(_) | :given_up(_) => false
  }
}

pub type Action = start | declare_quiet | stop(StopReason) | kill | give_up | hold_again
pub type StopReason = lost_dependency(Id) | went_quiet | held(Id) | restarting(Id) | shutting_down
pub data Step { id: Id, action: Action }

// Why an operator's release or restart is refused, or why a restart fails later.
pub type Refusal =
  // Either command may give these. For a release, all but the first are for a `manual_start`
  // process, which has to be able to start at once.
  | shutting_down
  | held(Id)
  | need_restarting(Id)
  | needs_not_running(List<Id>)
  // Only a release gives these.
  | not_held
  | yet_to_go(Id)
  | overtaken
  | delayed(Duration)
  // Only a restart gives these.
  | under_way
  | manual_start
  | out_of_restarts
  | new_copy_failed

// How far an operator's restart has got.
pub type RestartStage =
  | accepted  // The old copy and the dependents are to stop, and the new copy has yet to start.
  | started
  | heard  // The new copy has sent a heartbeat.

pub type RestartEnding = restarted | failed(Refusal)

pub data State {
  phase: Phase,
  // Whether it has exited unasked or gone quiet since it was last started. Only then does its next
  // start count as a restart, so that a failing pump doesn't use up the saw's restarts.
  has_failed: Bool = false,
  // When it was restarted. Those that have left its window are dropped at the next restart.
  restarts: List<MonotonicTime> = [],
  // A hold keeps it and its dependents down.
  is_held: Bool = false,
  // The number of the release that has begun, and may finish once it's been saved.
  release: Int? = none,
  // This is none unless an operator's restart of it is under way.
  restart_stage: RestartStage? = none,
}

pub fn State.is_healthy_at(self, now: MonotonicTime) -> Bool {
  claim result == is_beating(self, now)

  @phase is :healthy(deadline) and now < deadline
}

pub type Supervisor {
  pub readonly plan: Plan,
  pub readonly states: List<State>,
  pub readonly is_shutting_down: Bool = false,
} where states.size == plan.entries.size
  claim every state in @states { is_failure_marked(state) }

  // Until the saw has gone, only a failure takes away what it needs.
  claim every id in 0..@states.size {
    if not is_gone(@states[id]) {
      every needed in @plan.needs[id] { is_up_barring_failure(@plan, @states, needed) }
    }
  }

  // A `manual_start` process is held from the moment that it goes quiet or is told to stop.
  claim every id in 0..@states.size {
    if @plan.entries[id].manual_start and @states[id].phase is :quiet | :stopping(_) | :dying {
      @states[id].is_held
    }
  }

  // So each of its starts uses up a release: nothing else leaves it down and not held.
  claim every method {
    every id in 0..@states.size {
      if @plan.entries[id].manual_start and is_down_unheld(@states[id]) {
        is_down_unheld((old @states)[id]) or (old @states)[id].release is not none
      }
    }
  }

  // A shutdown is never called off.
  claim every method {
    @plan == old @plan and (@is_shutting_down or not old @is_shutting_down)
  }

  // Only its own release ends a process's give-up or its hold.
  claim every method {
    every id in 0..@states.size {
      is_kept_down_as_before((old @states)[id], @states[id])
        or ((old @states)[id].release is not none and @states[id].release is none)
    }
  }

  // A restart gets to `heard` only through a start after it was accepted, and then a heartbeat.
  claim every method {
    every id in 0..@states.size { is_stage_earned((old @states)[id], @states[id]) }
  }

pub fn Supervisor.new(plan: Plan, saved_holds: Set<Text>, now: MonotonicTime) -> Supervisor {
  claim result.plan == plan and not result.is_shutting_down
  claim every id, entry in plan.entries {
    result.states[id]
      == State { phase: :down(now), is_held: entry.manual_start or saved_holds.has(entry.name) }
  }

  states = plan.entries.map(entry => State {
    phase: :down(now),
    is_held: entry.manual_start or saved_holds.has(entry.name),
  })

  Supervisor { plan, states }
}

pub fn Supervisor.phase(self, id: Id) -> Phase { @states[id].phase }

// A heartbeat is never taken to be newer than it is by more than this.
const dating_error = 250ms

// Notes a heartbeat that's read `now`. If the supervisor was held up, it may have sat in its pipe
// ever since `sent_after`. So it doesn't count if it may have been late, or may have expired since.
pub fn Supervisor.note_heartbeat(edit self, id: Id, sent_after: MonotonicTime, now: MonotonicTime) {
  spec was = (old @states)[id]
  spec timeout = (old @plan).entries[id].heartbeat_timeout
  spec expiry = min(now, sent_after + dating_error) + timeout
  claim @states[id]
    == if is_on_time(was, now) and now < expiry {
      State { ..was, phase: :healthy(expiry), restart_stage: stage_after_heartbeat(was) }
    } else {
      was
    }

  claim changes_only(old self, self, id)

  // The harm to rule out is a saw that's started on the strength of an old heartbeat.
  claim every later: MonotonicTime {
    if is_beating(@states[id], later) {
      is_beating(was, later) or later < sent_after + 250ms + timeout
    }
  }

  next_deadline = min(now, sent_after + dating_error) + @plan.entries[id].heartbeat_timeout
  if @phase(id) is :starting(deadline) | :healthy(deadline) and now < min(deadline, next_deadline) {
    @states[id].phase = :healthy(next_deadline)
    if @states[id].restart_stage is some(:started) { @states[id].restart_stage = :heard }
  }
}

// What's left of a process whose program has exited. One exit is noted up to three times, in this
// order, and only the last is sure to come.
pub type Remains =
  | helpers  // Its tracker is still ending what the program started.
  | strays   // Its tracker has ended too, and may have left some of that, which is being killed.
  | nothing  // It has gone, or couldn't be started.

// Notes an exit, which is a failure unless the process had been told to stop.
pub fn Supervisor.note_exit(edit self, id: Id, left: Remains, now: MonotonicTime) {
  require @phase(id).is_running()
  spec was = (old @states)[id]
  claim @states[id] == State {
    ..was,
    phase: phase_after_exit(was, left, @plan.entries[id], now),
    has_failed: was.has_failed or is_left_to_run(was),
    is_held: was.is_held or @plan.entries[id].manual_start,
  }

  claim changes_only(old self, self, id)

  // If it had been told to stop, its helpers keep its grace period.
  claim if left is :helpers and not is_left_to_run(was) { @states[id] == was }

  // The harm to rule out is a saw that relies on it.
  claim every later: MonotonicTime { not is_beating(@states[id], later) }

  entry = @plan.entries[id]
  is_unasked = @phase(id) is :starting(_) | :healthy(_) | :quiet
  phase: Phase = match left {
    :helpers => if is_unasked { :stopping(now + entry.grace_period) } else { @phase(id) }
    :strays => :dying
    :nothing => :down(now + entry.restart_delay)
  }

  @states[id].end_work(phase, entry, is_failure: is_unasked)
}

// Moves on a process that has exited, gone quiet or been told to stop. If it's started by hand,
// this is what makes it wait for another release.
fn State.end_work(edit self, phase: Phase, entry: Entry, is_failure: Bool) {
  @phase = phase
  if is_failure { @has_failed = true }
  if entry.manual_start { @is_held = true }
}

pub fn Supervisor.shut_down(edit self) {
  claim @is_shutting_down and @states == old @states

  @is_shutting_down = true
}

pub fn Supervisor.hold(edit self, id: Id) {
  claim @states[id] == State { ..(old @states)[id], is_held: true, release: none }
  claim changes_only(old self, self, id)

  @states[id].is_held = true
  @states[id].release = none
}

// Whether a hold has done its work.
pub fn Supervisor.is_held_down(self, id: Id) -> Bool {
  claim result == (@states[id].is_held and is_gone(@states[id]) and are_dependents_gone(self, id))

  @states[id].is_held and not @phase(id).is_running() and @running_dependent(id) is none
}

// A release takes two calls, since it has to be saved in between, and supervision can't wait for
// that. This one changes nothing that shows. Each release has a number of its own.
pub fn Supervisor.begin_release(edit self, id: Id, number: Int, now: MonotonicTime) -> Refusal? {
  spec was = (old @states)[id]
  claim (result is none) == may_be_released(old self, id, now)
  claim @states[id] == if result is none { State { ..was, release: number } } else { was }
  claim changes_only(old self, self, id)

  if @release_refusal(id, now) is some(refusal) { return refusal }
  @states[id].release = number
  none
}

pub fn Supervisor.finish_release(edit self, id: Id, number: Int, now: MonotonicTime) -> Refusal? {
  spec was = (old @states)[id]
  claim (result is none) == (may_be_released(old self, id, now) and was.release == number)
  claim if result is none { is_released(was, @states[id]) } else { @states[id] == was }
  claim changes_only(old self, self, id)

  if @release_refusal(id, now) is some(refusal) { return refusal }
  if @states[id].release != number { return :overtaken }
  @states[id] = State { phase: :down(@not_before(id)) }
  none
}

fn Supervisor.release_refusal(self, id: Id, now: MonotonicTime) -> Refusal? {
  claim (result is none) == may_be_released(self, id, now)

  if not @states[id].is_held and @phase(id) is not :given_up(_) { return :not_held }
  if @is_shutting_down { return :shutting_down }
  if @running_dependent(id) is some(dependent) { return :yet_to_go(dependent) }
  if @phase(id).is_running() { return :yet_to_go(id) }
  if @plan.entries[id].manual_start { @manual_start_refusal(id, now) } else { none }
}

// Says what would keep a process that has gone from starting now, if it were released.
fn Supervisor.manual_start_refusal(self, id: Id, now: MonotonicTime) -> Refusal? {
  require not @phase(id).is_running()
  claim (result is none) == has_chance(self, id, now)

  if @is_shutting_down { return :shutting_down }
  if @needs_not_running(id, now) is some(needs) { return :needs_not_running(needs) }
  if @first_need(id, state => state.is_held) is some(needed) { return :held(needed) }
  if @restarting_need(id) is some(needed) { return :need_restarting(needed) }
  if now < @not_before(id) { :delayed(@not_before(id) - now) } else { none }
}

fn Supervisor.needs_not_running(self, id: Id, now: MonotonicTime) -> List<Id>? {
  claim (result is none) == are_needs_beating(self, id, now)

  needs = @plan.needs[id]
  if needs.all(needed => @states[needed].is_healthy_at(now)) { return none }
  needs.filter(needed => not @states[needed].is_healthy_at(now))
}

fn Supervisor.not_before(self, id: Id) -> MonotonicTime {
  if @phase(id) is :down(time) | :given_up(time) { time } else { panic("it has gone") }
}

// Accepts an operator's restart, or says why it can't succeed. `next_step` does the rest.
pub fn Supervisor.begin_restart(edit self, id: Id, now: MonotonicTime) -> Refusal? {
  spec was = (old @states)[id]
  claim (result is none) == (was.restart_stage is none and can_be_restarted(old self, id, now))
  claim @states[id] == if result is none { State { ..was, restart_stage: :accepted } } else { was }
  claim changes_only(old self, self, id)

  if @states[id].restart_stage is not none { return :under_way }
  if @restart_refusal(id, now) is some(refusal) { return refusal }
  @states[id].restart_stage = :accepted
  none
}

// Ends a restart that has succeeded or no longer can. Returns none if it's still under way.
pub fn Supervisor.end_restart(edit self, id: Id, now: MonotonicTime) -> RestartEnding? {
  spec was = (old @states)[id]
  claim (result is some(:restarted)) == (was.restart_stage is some(:heard))
  claim (result is none) == is_restart_on_course(old self, id, now)
  claim @states[id] == if result is none { was } else { State { ..was, restart_stage: none } }
  claim changes_only(old self, self, id)

  ending: RestartEnding = match @states[id].restart_stage {
    some(:heard) => :restarted
    some(:started) if @states[id].has_failed => :failed(:new_copy_failed)
    else => :failed(try @restart_refusal(id, now))
  }

  @states[id].restart_stage = none
  ending
}

// Says what a restart would have to wait for, besides its stops, its delay and its heartbeat.
fn Supervisor.restart_refusal(self, id: Id, now: MonotonicTime) -> Refusal? {
  claim (result is none) == can_be_restarted(self, id, now)

  if @is_shutting_down { return :shutting_down }
  if @plan.entries[id].manual_start { return :manual_start }
  if @phase(id) is :given_up(_) or @is_out_of_restarts(id, now) { return :out_of_restarts }
  if @hold_on(id) is some(held) { return :held(held) }
  if @restarting_need(id) is some(needed) { return :need_restarting(needed) }
  :needs_not_running(try @needs_not_running(id, now))
}

pub fn Supervisor.is_finished(self) -> Bool {
  claim result == (@is_shutting_down and every state in @states { is_gone(state) })

  @is_shutting_down and not @states.any(state => state.phase.is_running())
}

pub fn Supervisor.has_given_up(self) -> Bool {
  claim result == any state in @states { state.phase is :given_up(_) }

  @states.any(state => state.phase is :given_up(_))
}

// Returns the most urgent step that's due, and from then on takes it as done.
pub fn Supervisor.next_step(edit self, now: MonotonicTime) -> Step? {
  // It takes only steps that are allowed, and records each one.
  claim if result is some(chosen) {
    chosen.id < @states.size
      and is_allowed(old self, chosen, now)
      and is_recorded(old self, self, chosen, now)
      and changes_only(old self, self, chosen.id)
  }

  // It doesn't start anything, or rest, while a stop, a kill, a give-up or a hold is owed.
  claim if result is none or result?.action == :start {
    every id in 0..@states.size { is_attended_to(old self, id, now) }
  }

  // It doesn't rest while something could be started.
  claim if result is none {
    self == old self and every id in 0..@states.size { not is_ready(self, id, now) }
  }

  // The harm to rule out is a saw that's left cutting without coolant or dust monitoring.
  claim if result is none or result?.action == :start {
    every id in 0..@states.size {
      if is_left_to_run(@states[id]) {
        every needed in @plan.needs[id] { is_beating(@states[needed], now) }
      }
    }
  }

  // The same in the file's own words: each name in its `depends_on` is a process that's beating.
  claim if result is none or result?.action == :start {
    every id in 0..@states.size {
      if is_left_to_run(@states[id]) {
        every name in @plan.entries[id].depends_on { is_name_beating(self, name, now) }
      }
    }
  }

  // Another is a saw that starts while someone is changing its blade, or working on its pump.
  claim if result is some(chosen) and chosen.action is :start {
    not @states[chosen.id].is_held
      and every needed in @plan.needs[chosen.id] { not @states[needed].is_held }
  }

  // A restart stops nothing twice. Until its process starts again, none of the dependents can, and
  // what has been told to stop isn't told again.
  claim if result is some(chosen) {
    match chosen.action {
      :start => not awaits_restart(@states[chosen.id])
        and every needed in @plan.needs[chosen.id] { not awaits_restart(@states[needed]) }
      :stop(_) =>
        is_left_to_run((old @states)[chosen.id]) and not is_left_to_run(@states[chosen.id])
      else => true
    }
  }

  step = try @choose_step(now)
  @states[step.id].apply(step.action, @plan.entries[step.id], now)
  step
}

// Stops come before starts. Dependents are the first to stop, and the last to start.
fn Supervisor.choose_step(self, now: MonotonicTime) -> Step? {
  claim if result is some(chosen) { chosen.id < @states.size and is_allowed(self, chosen, now) }
  claim if result is none or result?.action == :start {
    every id in 0..@states.size { is_attended_to(self, id, now) }
  }

  claim if result is none {
    every id in 0..@states.size { not is_ready(self, id, now) }
  }

  for id in reverse 0..@states.size {
    invariant every done in id..@states.size { has_nothing_urgent(self, done, now) }

    if @urgent_action(id, now) is some(action) { return Step { id, action } }
  }

  for id in 0..@states.size {
    if @may_start(id, now) { return Step { id, action: :start } }
  }

  none
}

fn Supervisor.urgent_action(self, id: Id, now: MonotonicTime) -> Action? {
  claim if result is some(action) {
    action is not :start and is_allowed(self, Step { id, action }, now)
  }

  claim if result is none { has_nothing_urgent(self, id, now) }

  match @phase(id) {
    :starting(deadline) | :healthy(deadline) if now >= deadline => :declare_quiet
    :starting(_) | :healthy(_) | :quiet => :stop(try @reason_to_stop(id))
    :stopping(deadline) if now >= deadline => :kill
    :down(_) if @is_out_of_restarts(id, now) and not @is_shutting_down => :give_up
    :down(_) | :given_up(_) if @has_lost_chance(id, now) => :hold_again
    :stopping(_) | :dying | :down(_) | :given_up(_) => none
  }
}

// A `manual_start` process's release is no good once it can't start at once, even if it could
// later.
fn Supervisor.has_lost_chance(self, id: Id, now: MonotonicTime) -> Bool {
  @plan.entries[id].manual_start
    and (not @states[id].is_held or @states[id].release is not none)
    and @manual_start_refusal(id, now) is not none
}

fn Supervisor.reason_to_stop(self, id: Id) -> StopReason? {
  if @lost_dependency(id) is some(lost) { return :lost_dependency(lost) }

  // The pump is left alone until the saw has gone. Even a quiet one may still be pumping.
  reason: StopReason = if @phase(id) is :quiet {
    :went_quiet
  } else if @ordered_down(id) is some(named) {
    if @states[named].is_held { :held(named) } else { :restarting(named) }
  } else if @is_shutting_down {
    :shutting_down
  } else {
    return none
  }

  if @running_dependent(id) is none { reason } else { none }
}

fn Supervisor.is_out_of_restarts(self, id: Id, now: MonotonicTime) -> Bool {
  entry = @plan.entries[id]
  state = @states[id]
  state.has_failed
    and state.restarts.count(time => now - time < entry.restart_window) >= entry.max_restarts
}

// This is only asked when nothing is urgent, so no heartbeat is overdue and no give-up is due.
fn Supervisor.may_start(self, id: Id, now: MonotonicTime) -> Bool {
  @phase(id) is :down(not_before)
    and now >= not_before
    and not @is_shutting_down
    and @hold_on(id) is none
    and @lost_dependency(id) is none
    and @restarting_need(id) is none
    and @running_dependent(id) is none
}

fn Supervisor.lost_dependency(self, id: Id) -> Id? {
  claim (result is none) == are_needs_healthy(self, id)
  claim if result is some(lost) and not is_gone(@states[id]) {
    @plan.needs[id].has(lost)
      and @states[lost].has_failed
      and @states[lost].phase is not :healthy(_)
  }

  // The needs are in starting order, so the first that's down is one where the trouble began.
  @first_need(id, state => state.phase is not :healthy(_))
}

// Returns the process itself if it's held, and otherwise the first of its needs that is.
fn Supervisor.hold_on(self, id: Id) -> Id? {
  claim (result is not none) == is_under_hold(self, id)
  claim if result is some(held) {
    (held == id or @plan.needs[id].has(held)) and @states[held].is_held
  }

  @itself_or_first_need(id, state => state.is_held)
}

// Like `hold_on`, but a restart counts too. Each round asks this of every running process, so it
// looks for both in one pass.
fn Supervisor.ordered_down(self, id: Id) -> Id? {
  claim (result is not none)
    == (is_under_hold(self, id) or awaits_restart(@states[id]) or has_restarting_need(self, id))
  claim if result is some(named) {
    (named == id or @plan.needs[id].has(named))
      and (@states[named].is_held or awaits_restart(@states[named]))
  }

  @itself_or_first_need(id, state => state.is_held or state.restart_stage is some(:accepted))
}

// Returns the first of its needs that an operator's restart has yet to start again.
fn Supervisor.restarting_need(self, id: Id) -> Id? {
  claim (result is not none) == has_restarting_need(self, id)
  claim if result is some(needed) {
    @plan.needs[id].has(needed) and awaits_restart(@states[needed])
  }

  @first_need(id, state => state.restart_stage is some(:accepted))
}

fn Supervisor.first_need(self, id: Id, is_sought: fn(State) -> Bool) -> Id? {
  for needed in @plan.needs[id] {
    if is_sought(@states[needed]) { return needed }
  }

  none
}

fn Supervisor.itself_or_first_need(self, id: Id, is_sought: fn(State) -> Bool) -> Id? {
  if is_sought(@states[id]) { id } else { @first_need(id, is_sought) }
}

fn Supervisor.running_dependent(self, id: Id) -> Id? {
  claim (result is none) == are_dependents_gone(self, id)

  for other in 0..@states.size {
    if @phase(other).is_running() and @plan.needs[other].has(id) { return other }
  }

  none
}

fn State.apply(edit self, action: Action, entry: Entry, now: MonotonicTime) {
  match action {
    :start => {
      if @has_failed {
        @restarts.retain(time => now - time < entry.restart_window)
        @restarts.push(now)
      }

      @phase = :starting(now + entry.startup_timeout)
      @has_failed = false
      if @restart_stage is some(:accepted) { @restart_stage = :started }
    }
    :declare_quiet => @end_work(:quiet, entry, is_failure: true)
    :stop(_) => @end_work(:stopping(now + entry.grace_period), entry, is_failure: false)
    :kill => @phase = :dying
    :give_up => {
      :down(not_before) = @phase else panic("only a process that's down is given up on")
      @phase = :given_up(not_before)
    }
    :hold_again => {
      @is_held = true
      @release = none
    }
  }
}

// When no step is due, this returns the first time that one may be, if nothing happens meanwhile.
pub fn Supervisor.wake_time(self, now: MonotonicTime) -> MonotonicTime {
  // It neither sleeps through a deadline nor spins on one that has passed.
  claim result > now or now == MonotonicTime.distant_future()
  claim every state in @states {
    if time_of(state) is some(time) and time > now { result <= time }
  }

  // The harm to rule out is a stop, or any other step, that falls due while the runner sleeps.
  claim every later: MonotonicTime {
    if is_at_rest(self, now) and now <= later < result { is_at_rest(self, later) }
  }

  var earliest = MonotonicTime.distant_future()
  for state in @states {
    if state.phase is :down(due) | :starting(due) | :healthy(due) | :stopping(due) and due > now {
      earliest = min(earliest, due)
    }
  }

  earliest
}
