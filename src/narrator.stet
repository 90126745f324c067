// Puts what the event loop sees and does into the log's words.
import exec
import system { FsError }
import ./journal
import ./plan { Id, Plan }
import ./supervisor { StopReason, Supervisor }

// What has just happened to a process.
pub type Event =
  | starting
  | first_heartbeat
  | went_quiet
  | told_to_stop(StopReason, trouble: FsError?)
  | killed(trouble: FsError?)
  | program_exited  // This has no line, since how it exited isn't known until it has `ended`.
  | ended(exec.ExitStatus)
  | killing_stray(pid: Int)
  | left_stray
  | given_up
  | held  // This has no line if it was held already.
  | released
  | restarting

pub type Narrator {
  // For each process, whether the log has said that it's held, and not since that it's released.
  logged_holds: List<Bool>,
}

// Begins the log with the holds that the Supervisor starts with.
pub fn Narrator.begin(supervisor: Supervisor) -> Narrator {
  var narrator = Narrator { logged_holds: List.filled(supervisor.states.size, false) }
  for id, state in supervisor.states {
    if state.is_held { narrator.tell(supervisor, id, :held) }
  }

  narrator
}

// Logs an event that the Supervisor has already noted.
pub fn Narrator.tell(edit self, supervisor: Supervisor, id: Id, event: Event) {
  say_event(supervisor.plan, id, event)
  if event is :released { @logged_holds[id] = false }

  // The Supervisor holds a `manual_start` process by itself, as it exits, goes quiet or is told to
  // stop. So any event may bring a hold with it, whose line follows the event's own.
  if supervisor.states[id].is_held and not @logged_holds[id] {
    @logged_holds[id] = true
    say(supervisor.plan, id, "held")
  }
}

pub fn say_suspension_refused() { journal.line("refusing to be suspended") }

pub type ShutdownCause = signal(number: Int) | moved_folder

pub fn say_shutting_down(cause: ShutdownCause) {
  match cause {
    :signal(number) => journal.line("shutting down, on signal {number}")
    :moved_folder => journal.line("shutting down, because its folder was moved or replaced")
  }
}

pub fn say_last_line(has_warned: Bool) {
  if has_warned {
    journal.line("shut down: something may still be running")
  } else {
    journal.line("shut down: nothing is running")
  }
}

fn name(plan: Plan, id: Id) -> LogLine { system.unquoted_line(plan.entries[id].name) }

fn say(plan: Plan, id: Id, message: LogLine) { journal.line("{name(plan, id)}: {message}") }

fn say_event(plan: Plan, id: Id, event: Event) {
  match event {
    :starting => say(plan, id, "starting")
    :first_heartbeat => say(plan, id, "sending heartbeats")
    :went_quiet => say(plan, id, "went quiet: no heartbeat came in time")
    :told_to_stop(reason, _) => say(plan, id, "stopping, because {describe_reason(plan, reason)}")
    :killed(_) =>
      say(plan, id, "killing, because it's still running after {plan.entries[id].grace_period}")
    :ended(status) => say(plan, id, describe_exit(status))
    :killing_stray(pid) =>
      say(plan, id, "killing process {pid}, which may not be one that it started")
    :left_stray => say_stray_left(plan, id)
    :given_up => say_given_up(plan, id)
    :released => say(plan, id, "released")
    :restarting => say(plan, id, "restarting")
    :program_exited | :held => {}
  }

  if event is :told_to_stop(_, some(e)) | :killed(some(e)) {
    say(plan, id, "couldn't be signaled: {e}")
  }
}

fn say_stray_left(plan: Plan, id: Id) {
  claim say.calls.size == 1
    and say(id: id, message: "may have left something running that can't be killed") called

  say(plan, id, "may have left something running that can't be killed")
}

fn say_given_up(plan: Plan, id: Id) {
  entry = plan.entries[id]
  limit: LogLine = "its limit on restarts is {entry.max_restarts} within {entry.restart_window}"
  say(plan, id, "given up on, because it fails too often: {limit}")
  cause: LogLine = "it depends on {name(plan, id)}, which was given up on"
  for dependent, needs in plan.needs {
    if needs.has(id) { say(plan, dependent, "staying down, because {cause}") }
  }
}

fn describe_reason(plan: Plan, reason: StopReason) -> LogLine {
  match reason {
    :lost_dependency(lost) => "it depends on {name(plan, lost)}, which failed"
    :went_quiet => "it went quiet"
    :held(held) => "{name(plan, held)} is held"
    :restarting(named) => "{name(plan, named)} is being restarted"
    :shutting_down => "the supervisor is shutting down"
  }
}

fn describe_exit(status: exec.ExitStatus) -> LogLine {
  match status {
    :exited(126) => "exited with code 126, which usually means that its program can't be run"
    :exited(127) => "exited with code 127, which usually means that its program is missing"
    :exited(code) => "exited with code {code}"
    :killed(signal) => "ended by signal {signal}"
    :not_runnable => "couldn't be started: it isn't a program"
    :failed(e) => "couldn't be started: {e}"
    :needs_terminal => "ended because it tried to use the terminal"
    :timed_out | :too_large | :canceled => "was cut short"
  }
}
