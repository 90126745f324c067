// What the log, the status and a hold say after a stray that can't be killed.
import exec { Orphan, Script }
import unix { ProcessControl }
import server/scenarios { main_host, run_command, start_command, wait }
import ./scripts {
  beats, crashes_after, in_scripted_shop, log_of, register, register_once, started_names,
}
import ./strays { FakeKiller, Killer, undying_pid }

with scenarios, Killer = FakeKiller {}

// Returns the id of the process's latest program.
fn pid_of(name: Str) -> Int {
  start = started_names().find_last_where(started => started == name) else panic("it never started")
  Set.of(Exec.pid.calls.filter_map(call => call.result)).keys()[start]
}

// This leaves its program as an orphan.
fn kill_tracker(name: Str) {
  pid = pid_of(name)
  Exec.orphans.push(Orphan { pid })
  _ = main_host().run_function(() => ProcessControl.signal(pid, :kill))
}

// Kills the tracker of a process that has a helper.
fn leave_stray(name: Str, can_be_killed: Bool) {
  Exec.orphans.push(Orphan {
    pid: if can_be_killed { 8888 } else { undying_pid },
    is_running: true,
  })

  kill_tracker(name)
}

test "a stray that can't be killed is logged, and doesn't keep the saw from being stopped" {
  in_scripted_shop(() => {
    supervisor = start_command("shop")
    wait(5550ms)
    leave_stray("coolant", can_be_killed: false)
    wait(20ms)
    expect Exec.signals == [:kill, :term]  // The first is this test's.
    expect run_command("shop --status").stdout.starts_with("coolant: stopping\n")
    wait(230ms)
    expect log_of(supervisor, from: 5s) == [
      "5.5s coolant: ended by signal 9",
      "5.5s coolant: killing process 7777, which may not be one that it started",
      "5.5s saw: stopping, because it depends on coolant, which failed",
      "5.5s saw: ended by signal 15",
      "5.7s coolant: may have left something running that can't be killed",
    ]

    wait(1m)
    expect run_command("shop --status").stdout
      == "coolant: running\ndust: running\nsaw: running\nsomething may still be running\n"
    supervisor.signal(:term)
    expect supervisor.wait_for_exit(1s) == 0
    expect supervisor.stdout().ends_with(" shut down: something may still be running\n")
  })
}

test "each process that may have left the stray has a warning of its own, and no other has" {
  (first, second) = each(("coolant", "dust"), ("dust", "coolant"))
  in_scripted_shop(() => {
    supervisor = start_command("shop")
    wait(5550ms)
    leave_stray(first, can_be_killed: false)
    wait(100ms)
    kill_tracker(second)
    wait(500ms)
    expect log_of(supervisor).filter(line => line.contains("may have left")) == [
      "5.8s {first}: may have left something running that can't be killed",
      "5.8s {second}: may have left something running that can't be killed",
    ]
  })
}

test "the last line tells of a stray at any exit, and the exit code doesn't" {
  can_be_killed = each(true, false)
  is_during_shutdown = each(true, false)
  gives_up = each(true, false)
  in_scripted_shop(() => {
    register_once("dust", crashes_after(5))
    register("coolant", Script { ..beats(300), ignores_signals: is_during_shutdown })
    if gives_up { register("dust", crashes_after(1)) }
    supervisor = start_command("shop")
    wait(5050ms)
    if not is_during_shutdown { leave_stray("dust", can_be_killed) }
    wait(1m)
    supervisor.signal(:term)
    if is_during_shutdown {
      wait(150ms)
      leave_stray("coolant", can_be_killed)
    }

    expect supervisor.wait_for_exit(1s) == Int(gives_up)

    log = supervisor.stdout()
    verdict = if can_be_killed { "nothing is running" } else { "something may still be running" }
    expect log.ends_with(" shut down: {verdict}\n") and log.count("shut down: ") == 1
    expect log.count("may have left something running") == Int(not can_be_killed)
  })
}

test "a hold fails after a warning of a stray, but takes effect and is saved" {
  is_from_the_hold = each(true, false)
  in_scripted_shop(() => {
    register("saw", Script { ..beats(300), ignores_signals: is_from_the_hold })
    supervisor = start_command("shop")
    wait(5050ms)
    if not is_from_the_hold { leave_stray("coolant", can_be_killed: false) }
    wait(10s)
    hold = start_command("shop --hold saw")
    wait(150ms)
    if is_from_the_hold { leave_stray("saw", can_be_killed: false) }
    expect hold.wait_for_exit(1s) == 2 and hold.stdout() == ""
    expect hold.stderr()
      == "supervisor: the hold of saw failed: it's in effect, but something may still be running\n"

    expect run_command("shop --status").stdout.contains("saw: down, held\n")
    supervisor.signal(:term)
    expect supervisor.wait_for_exit(1s) == 0
    expect run_command("shop --status").stdout.ends_with("saw: down, held\n")
  })
}
