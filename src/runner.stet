// The event loop. It tells the Supervisor what the child processes do, and carries out its steps.
part runner_orders, runner_rules

import children
import exec
import sockets
import system { FsError }
import tasks
import unix { Machine }
import ./heartbeats
import ./journal
import ./narrator { Event, Narrator, ShutdownCause }
import ./orders { Order, Orders, Ticket }
import ./plan { Id, Plan }
import ./programs { Program, Programs }
import ./status { Snapshot }
import ./strays { Strays }
import ./supervisor { Action, Refusal, Step, Supervisor }

// A heartbeat is only known to have come during this round or the last. Keeping two rounds within
// `dating_error` means that it counts from when it's read, unless the supervisor was held up.
const longest_wait = 100ms

pub type Outcome = clean | gave_up

type Runner {
  folder: Text,
  supervisor: Supervisor,
  children: children.Children<Id>,
  narrator: Narrator,
  strays: Strays,
  programs: Programs,
  // There's one for each process's standard output.
  readers: List<heartbeats.Reader>,
  // All that was sent before this has been read.
  read_until: MonotonicTime,
  // The holds and restarts that have yet to be replied to.
  awaited_holds: List<(Ticket, Id)> = [],
  awaited_restarts: List<(Ticket, Id)> = [],
}

// Uncaught, each of these would kill the supervisor, and its processes with no grace period.
const shutdown_signals: List<unix.SignalKind> = [
  :term,
  :int,
  :hup,
  :quit,
  :usr1,
  :usr2,
  :alrm,
  :xcpu,
  :vtalrm,
  :prof,
  :io,
  :pwr,
] + unix.SignalKind.all.filter(signal => signal.number >= unix.SignalKind.rt0.number)

// Ctrl-Z is caught only to be refused, since it would leave the saw running with nobody watching.
pub const caught_signals: List<unix.SignalKind> = shutdown_signals + [:tstp]

// Runs the plan's processes, with `folder` as their working folder, until a signal or the lookout
// has asked for a shutdown and they've all gone.
pub fn run(
  plan: Plan,
  saved_holds: Set<Text>,
  folder: Path,
  adopted: Strays,
  signals: sockets.SignalQueue,
) -> Outcome {
  require not adopted.has_warned

  // No process is started except by the step that the Supervisor has just chosen.
  claim before Runner.start(_, id) {
    last Supervisor.next_step returned step and step == Step { id, action: :start }
  }

  claim never uses exec.start except [Runner.start]

  // Nor is any signaled otherwise.
  claim before Runner.send(_, id, signal) {
    last Supervisor.next_step returned step
      and step is some(chosen)
      and id == chosen.id
      and signal == signal_for(chosen.action)
  }

  // std/children has its own signals, as for a child that a terminal has suspended.
  claim never uses Exec.signal except [Runner.send, children.Children.add, children.Children.wait]

  // Nor does the library kill or mute one for it, by a time limit, a pause or dropping the set.
  claim never uses children.Children.set_time_limit
  claim never uses children.Children.pause
  claim children.Children.new.calls.size == 1

  // Each step is carried out before the loop waits again.
  claim before Runner.listen(_, _, _) {
    after Supervisor.next_step(_, _) returned some(step) { was_carried_out(step) }
  }

  // It waits only when no step is due, and then no later than the Supervisor's wake time.
  claim before Runner.listen(listener, _, time) {
    time == 0s
      or (last Supervisor.next_step(_, asked_at) returned none
        and last Supervisor.wake_time(_, now) returned wake
        and now == asked_at
        and time == min(
          wake - now,
          if listener.strays.suspects.is_empty() { longest_wait } else { strays.sweep_interval },
        ))
  }

  // Its only other waits are for a start and to reap an orphan that has died. Adding a child,
  // logging and replying to an order don't wait.
  claim never uses Timer
  claim never uses tasks except [
    tasks.race,
    children.Children.wait,
    exec.start,
    children.Children.add,
    journal.line,
    orders.wait_for_order,
    orders.Board.reply,
    orders.Board.close,
    Strays.note_neighbors,
    Strays.kill_all,
  ]

  // Nor does it use a file or print, since those block the thread without counting as a wait.
  claim never uses files except [exec.start]
  claim never uses Console
  claim never uses Stdout
  claim never uses Log

  // Each step is chosen at the present time, and after listening once more.
  claim before Supervisor.next_step(_, now) { last Clock.monotonic returned time and time == now }
  claim before Supervisor.next_step(_, _) { has_listened_since_choosing() }

  // A heartbeat or an exit is noted only for the process that it came from, at the present time.
  claim before Supervisor.note_heartbeat(_, id, _, now) {
    last children.Children<Id>.next returned event
      and event is some(:output(sender, bytes))
      and sender == id
      and last heartbeats.Reader.has_heartbeat(_, chunk) returned true
      and chunk == bytes
      and last Clock.monotonic returned time
      and time == now
  }

  // What's taken as read goes up to the beginning of a round, and no further.
  claim before Runner.listen(listener, _, _) {
    Runner.listen never called or Supervisor.next_step(now: listener.read_until) called
  }

  claim before Runner.handle_exit(_, id, _) {
    last children.Children<Id>.next returned event
      and event is some(:exited(gone, _))
      and gone == id
  }

  // No step is chosen, and no order obeyed, on news that leaves out an exit with helpers.
  claim before Supervisor.next_step(_, _) { has_polled_since_listening() }
  claim before Runner.obey(_, _, _) { has_polled_since_listening() }

  claim never uses Supervisor.note_exit except [
    Runner.poll_for_exits,
    Runner.handle_exit,
    Runner.kill_strays,
  ]
  claim never uses Supervisor.shut_down except [Runner.listen, Runner.obey]

  // Nothing is held, released or restarted but by an order, and each has a round of its own.
  claim never uses Supervisor.hold except [Runner.obey]
  claim never uses Supervisor.begin_release except [Runner.obey]
  claim never uses Supervisor.finish_release except [Runner.obey]
  claim never uses Supervisor.begin_restart except [Runner.obey]
  claim never uses Supervisor.end_restart except [Runner.reply_to_restarts]
  claim before Runner.obey(_, ticket, order) {
    last Orders.next returned next and next == (ticket, order)
  }

  claim before Runner.obey(_, _, _) { has_chosen_since_obeying() }

  // There's one Supervisor, and it has this plan and these holds.
  claim before Supervisor.new(supervised, held, _) {
    supervised == plan and identical(held, saved_holds) and Supervisor.new never called
  }

  // It returns only once the shutdown has finished, and says whether a process is still given up
  // on.
  claim if succeeds { last Supervisor.is_finished returned true }
  claim if succeeds {
    last Supervisor.has_given_up returned still and (result is :gave_up) == still
  }

  claim if succeeds { is_give_up_known(result is :gave_up) }

  // Someone may reach into the saw on the last line's word, so it never takes back a warning.
  claim if succeeds {
    last journal.line(said) returned _
      and said
        == if may_have_left_strays() {
          "shut down: something may still be running"
        } else {
          "shut down: nothing is running"
        }
  }

  supervising = Supervisor.new(plan, saved_holds, Clock.monotonic())
  var runner = Runner {
    folder: exec.path_argument(folder),
    narrator: Narrator.begin(supervising),
    supervisor: supervising,
    children: children.Children<Id>.new(max_queued_bytes: 0),
    strays: adopted,
    programs: Programs.new(plan.entries.size),
    readers: List.filled_by(plan.entries.size, _ => heartbeats.Reader.new()),
    read_until: Clock.monotonic(),
  }

  while not runner.supervisor.is_finished() {
    invariant is_give_up_known(runner.supervisor.has_given_up())
    invariant runner.strays.has_warned == may_have_left_strays()
    invariant has_listened_since_choosing()
    invariant has_polled_since_listening()

    // There's one step in each round, so that every step is chosen on the latest news.
    now = Clock.monotonic()
    if runner.supervisor.next_step(now) is some(step) {
      runner.perform(step)
      runner.listen(signals, 0s)
    } else {
      limit = if runner.strays.suspects.is_empty() { longest_wait } else { strays.sweep_interval }
      runner.listen(signals, min(runner.supervisor.wake_time(now) - now, limit))
    }

    runner.read_until = now
    runner.kill_strays()

    // No event tells of a program that has exited ahead of its helpers, or of a new orphan.
    polled = Clock.monotonic()
    if runner.programs.begin_poll(polled) {
      runner.poll_for_exits(polled)
      runner.strays.note_neighbors(() => are_all_tracked(runner.supervisor, runner.children))
    }

    // There's at most one order too, so that no crowd of commands can hold up a stop.
    if Orders.next() is some((ticket, order)) { runner.obey(ticket, order) }
    runner.reply_to_holds()
    runner.reply_to_restarts()
  }

  Orders.close()
  narrator.say_last_line(runner.strays.has_warned)
  if runner.supervisor.has_given_up() { :gave_up } else { :clean }
}

fn Runner.log(edit self, id: Id, event: Event) { @narrator.tell(@supervisor, id, event) }

// Waits up to `time` for something to happen, and handles all that has.
fn Runner.listen(edit self, signals: sockets.SignalQueue, time: Duration) {
  claim before sockets.SignalQueue.next(_, wait) { wait == time }
  claim sockets.SignalQueue.next.calls.size == 1
  claim children.Children.wait.calls.size == 1
  claim @supervisor.has_given_up() == (old @supervisor).has_given_up()
  claim @strays.has_warned == (old @strays).has_warned

  // No event is left unread, and none is dropped.
  claim last children.Children<Id>.next returned none
  claim before children.Children<Id>.next(_) { was_each_event_handled() }

  // Any signal but Ctrl-Z begins a shutdown, and nothing else here does.
  claim @supervisor.is_shutting_down == ((old @supervisor).is_shutting_down or was_asked_to_stop())

  (_, (_, received)) = tasks.race(
    () => @children.wait(),
    () => tasks.race(() => orders.wait_for_order(), () => signals.next(wait: time)),
  )

  if received is some(signal) { @handle_signal(signal) }
  while @children.next() is some(event) {
    invariant @supervisor.is_shutting_down
      == ((old @supervisor).is_shutting_down or was_asked_to_stop())

    match take event {
      :output(id, bytes) => @handle_output(id, bytes)
      :exited(id, result) => @handle_exit(id, result)
      :error(_, _) | :writable(_) => panic("only a child's output is a pipe")
    }
  }
}

fn Runner.poll_for_exits(edit self, now: MonotonicTime) {
  claim before Supervisor.note_exit(_, id, left, _) {
    left is :helpers
      and last Machine.process(pid) returned :failed(:missing)
      and (old @programs).latest[id]?.pid == pid
  }

  claim after programs.is_hidden(_) returned false { Supervisor.note_exit called }
  claim @supervisor.has_given_up() == (old @supervisor).has_given_up()
  claim @strays.has_warned == (old @strays).has_warned

  for id in 0..@programs.latest.size {
    if @supervisor.phase(id) is :dying or not @supervisor.phase(id).is_running() { continue }
    if @programs.poll_for_exit(id, now) {
      @supervisor.note_exit(id, :helpers, now)
      @log(id, :program_exited)
    }
  }
}

fn are_all_tracked(supervisor: Supervisor, trackers: children.Children<Id>) -> Bool {
  for id, state in supervisor.states {
    is_tracked = trackers.child(id) is some(child) and not Exec.has_ended(child)
    if state.phase.is_running() and not is_tracked { return false }
  }

  true
}

fn Runner.handle_signal(edit self, signal: unix.SignalKind) {
  if signal is :tstp {
    narrator.say_suspension_refused()
  } else {
    @shut_down(:signal(signal.number))
  }
}

fn Runner.shut_down(edit self, cause: ShutdownCause) {
  if not @supervisor.is_shutting_down {
    narrator.say_shutting_down(cause)
    @supervisor.shut_down()
  }
}

fn Runner.handle_output(edit self, id: Id, take bytes: List<u8>) {
  // One process's unfinished line can't be completed by another's output.
  claim before heartbeats.Reader.has_heartbeat(reader, _) { identical(reader, (old @readers)[id]) }
  claim every other in 0..(old @readers).size {
    other == id or identical(@readers[other], (old @readers)[other])
  }

  // A heartbeat counts unless its sender has died.
  claim heartbeats.Reader.has_heartbeat(chunk: old bytes) called
  claim Supervisor.note_heartbeat(id: id) called
    == (heartbeats.Reader.has_heartbeat returned true
      and not children.Children<Id>.child(key: id) returned none
      and not Exec.has_ended returned true)

  claim before Supervisor.note_heartbeat(_, _, sent_after, _) { sent_after == old @read_until }
  claim before Exec.has_ended(child) {
    last children.Children<Id>.child(_, key) returned found and key == id and found == child.id()
  }

  if not @readers[id].has_heartbeat(bytes) { return }

  // A process's last heartbeat may be read after it has died, and before its exit is reported.
  child = @children.child(id) else return
  if Exec.has_ended(child) { return }

  was_starting = @supervisor.phase(id) is :starting(_)
  @supervisor.note_heartbeat(id, @read_until, Clock.monotonic())
  if was_starting and @supervisor.phase(id) is :healthy(_) { @log(id, :first_heartbeat) }
}

fn Runner.handle_exit(edit self, id: Id, ending: exec.RunResult) {
  // The exit counts at once, but the process has only gone if it can have left no stray.
  claim Supervisor.note_exit.calls.size == 1
  claim before Supervisor.note_exit(_, exited, left, now) {
    exited == id
      and last Clock.monotonic returned time
      and time == now
      and left
        == if Strays.are_possible returned false or (old @programs).latest[id] is none {
          :nothing
        } else {
          :strays
        }
  }

  claim @strays.suspects
    == (old @strays).suspects + if Supervisor.note_exit(left: :strays) called { [id] } else { [] }

  is_suspect = @programs.latest[id] is some(program) and @strays.suspect(id, program, ending)
  @supervisor.note_exit(id, if is_suspect { :strays } else { :nothing }, Clock.monotonic())
  @log(id, :ended(ending.status))
}

fn Runner.kill_strays(edit self) {
  claim before Supervisor.note_exit(_, gone, left, now) {
    left is :nothing
      and (old @strays).suspects.has(gone)
      and Strays.kill_all returned :gone | :given_up
      and last Clock.monotonic returned time
      and time == now
  }

  // The log says so if a stray may be left, and only then. It names each suspect, and no other.
  claim every id: Id {
    narrator.say_stray_left(id: id) called
      == (may_have_left_strays() and (old @strays).suspects.has(id))
  }

  claim narrator.say_stray_left called == may_have_left_strays()
  claim @strays.has_warned == ((old @strays).has_warned or may_have_left_strays())
  claim @supervisor.has_given_up() == (old @supervisor).has_given_up()

  swept = @strays.sweep((id, pid) => @narrator.tell(@supervisor, id, :killing_stray(pid)))
  for id in swept.gone {
    @supervisor.note_exit(id, :nothing, Clock.monotonic())
    if swept.is_stray_left { @log(id, :left_stray) }
  }
}

fn Runner.perform(edit self, step: Step) {
  Step { id, action } = step
  match action {
    :start => @start(id)
    :declare_quiet => @log(id, :went_quiet)
    :stop(reason) => @log(id, :told_to_stop(reason, trouble: @send(id, :term)))
    :kill => @log(id, :killed(trouble: @send(id, :kill)))
    :give_up => @log(id, :given_up)
    :hold_again => @log(id, :held)
  }
}

// Nothing is watched until `exec.start` returns, and it waits for its folder and its program,
// however slow their disk is. So it starts a shell, which does that waiting in the child, where it
// can be timed and stopped. The shell then becomes the program, and doesn't interpret its words.
fn shell_arguments(folder: Text, command: List<Text>) -> List<Text> {
  claim result[4..] == command

  ["-c", `CDPATH= cd -P "$1" && shift && exec "$@"`, "supervisor", folder] + command
}

fn Runner.start(edit self, id: Id) {
  // It runs that process's command once, and keeps the child under that id, with no time limit.
  spec command = (old @supervisor).plan.entries[id].command
  claim exec.start.calls.size == 1 and children.Children.add.calls.size == 1
  claim before exec.start(started, options) {
    options.group == :tree(0s)
      and options.folder is none
      and identical(started, exec.any_program("/bin/sh", shell_arguments(old @folder, command)))
  }

  claim before children.Children<Id>.add(_, key, _, timeout, _) { key == id and timeout == forever }

  // Once a script has exited, its tree kills what it started 60 s after the SIGTERM. So no process
  // is started with a promise of longer.
  claim before exec.start(_, _) { (old @supervisor).plan.entries[id].grace_period <= 60s }

  // Its exit is reported without waiting for its pipe to close, which another process can put off.
  claim before children.Children<Id>.add(_, _, _, _, stop) { stop.read_after == 0s }

  @log(id, :starting)
  words = shell_arguments(@folder, @supervisor.plan.entries[id].command)
  options = exec.Start {
    output: :pipe,
    error: :inherit,
    // A tree hasn't ended until all that the process started has, even in other process groups.
    group: :tree(0s),
  }

  @readers[id] = heartbeats.Reader.new()
  seen_alive = Clock.monotonic()
  child = exec.start(exec.any_program("/bin/sh", words), options)
  program: Program? = if child is :started(started) {
    Program { pid: Exec.pid(started), seen_alive }
  } else {
    none
  }

  @programs.note_start(id, program)
  if not @children.add(id, child, stop: exec.StopOptions { read_after: 0s }) {
    panic("the Supervisor only starts a process that's down")
  }
}

// Returns what went wrong, if anything.
fn Runner.send(self, id: Id, signal: unix.SignalKind) -> FsError? {
  claim Exec.signal.calls.size == 1
  claim before Exec.signal(child, sent, is_to_group) {
    sent == signal
      and is_to_group
      and last children.Children<Id>.child(_, key) returned found
      and key == id
      and found == child.id()
  }

  child = @children.child(id) else panic("the Supervisor only signals a process that's running")
  if Exec.signal(child, signal, true) is :failed(e) { e } else { none }
}
