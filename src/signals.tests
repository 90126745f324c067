// Which signals begin a shutdown, how that goes, and which mustn't suspend the supervisor.
import exec { Script }
import unix
import server/scenarios { CommandResult, run_command, start_command, wait }
import ./plan { Entry }
import ./scenes { coolant, describe, dust, in_running_shop, saw, set_ignored_signals }
import ./scripts { beats, in_scripted_shop, log_of, register, started_names }
import ./stand_ins { FakeFloor, Floor, Life }

with scenarios, Floor = FakeFloor.new()

test "shutdown stops the saw first, and kills whatever outlasts its grace period" {
  in_scripted_shop(() => {
    for name in ["saw", "dust"] {
      register(name, Script { ..beats(99), ignores_signals: true })
    }

    supervisor = start_command("shop")
    wait(10550ms)
    supervisor.signal(:term)
    wait(1s)
    supervisor.signal(:int)  // An impatient second signal doesn't cut the saw's time short.
    expect supervisor.wait_for_exit(1m) == 0
    expect log_of(supervisor, from: 5s) == [
      "10.5s shutting down, on signal 15",
      "10.5s saw: stopping, because the supervisor is shutting down",
      "13.5s saw: killing, because it's still running after 3s",
      "13.5s saw: ended by signal 9",
      "13.5s dust: stopping, because the supervisor is shutting down",
      "13.5s coolant: stopping, because the supervisor is shutting down",
      "13.5s coolant: ended by signal 15",
      "16.5s dust: killing, because it's still running after 3s",
      "16.5s dust: ended by signal 9",
      "16.5s shut down: nothing is running",
    ]
  })
}

test "each request to stop is a shutdown, and Ctrl-Z isn't" {
  signal: unix.SignalKind = each(:term, :int, :hup, :quit)
  in_scripted_shop(() => {
    supervisor = start_command("shop")
    wait(550ms)
    supervisor.signal(:tstp)
    wait(100ms)
    expect log_of(supervisor, from: 500ms) == ["500ms refusing to be suspended"]
    supervisor.signal(signal)
    expect supervisor.wait_for_exit(1s) == 0
    expect started_names() == ["coolant", "dust"] and Exec.signals == [:term, :term]
  })
}

fn saw_shop(grace_period: Duration) -> List<Entry> {
  [coolant, dust, Entry { ..saw, grace_period }]
}

test "each request to shut down lets the saw stop first" {
  real_time = List.filled_by(31, at => 34 + at)
  number = each([1, 2, 3, 10, 12, 14, 15, 24, 26, 27, 29, 30] + real_time)
  Floor.add_life("saw", Life { beats: List.filled(99, 500ms), stops_after: 500ms })
  in_running_shop(saw_shop(grace_period: 3s), supervisor => {
    launch = Clock.now()
    wait(2s)
    supervisor.signal(unix.SignalKind.of_number(number) else panic("there's no such signal"))
    expect supervisor.wait_for_exit(1s) == 0
    expect supervisor.stdout().contains(" shutting down, on signal {number}\n")
    expect Floor.runs().map(run => describe(run, launch)) == [
      "coolant at 0s, told at 2.5s, stopped at 2.5s",
      "dust at 0s, told at 2.5s, stopped at 2.5s",
      "saw at 200ms, told at 2s, stopped at 2.5s",
    ]
  })
}

test "SIGWINCH doesn't begin a shutdown, and a signal during one changes nothing" {
  second = each(unix.SignalKind.all.filter(signal => signal.can_be_received))
  Floor.add_life("saw", Life { beats: List.filled(99, 500ms), stops_after: none })
  in_running_shop(saw_shop(grace_period: 1s), supervisor => {
    launch = Clock.now()
    wait(1s)
    supervisor.signal(:winch)
    wait(1s)
    supervisor.signal(:term)
    wait(300ms)
    supervisor.signal(second)
    expect supervisor.wait_for_exit(1s) == 0
    expect supervisor.stdout().count("shutting down, on signal") == 1
    expect Floor.runs().map(run => describe(run, launch)) == [
      "coolant at 0s, told at 3s, stopped at 3s",
      "dust at 0s, told at 3s, stopped at 3s",
      "saw at 200ms, told at 2s, killed at 3s",
    ]
  })
}

test "nothing is started if SIGTTIN and SIGTTOU could suspend the supervisor" {
  in_scripted_shop(() => {
    set_ignored_signals(0)
    expect run_command("shop") == CommandResult {
      exit_code: 2,
      stderr: "supervisor: can't ignore SIGTTIN and SIGTTOU: /bin/sh: no such file or folder\n",
    }

    expect Exec.calls.all(words => words[0] == "/bin/sh")
  })
}
