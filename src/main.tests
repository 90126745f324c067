// These tests run the real main on a simulated machine, with scripts in place of its children.
import exec { Orphan, Script, ScriptStep }
import io
import json
import time
import unix { ProcessControl }
import server/scenarios {
  CommandResult, HostProcess, main_host, run_command, start_command, wait, write_file,
}
import ./scenes { in_shop, set_ignored_signals }
import ./strays { FakeKiller, Killer, undying_pid }

const shop = `
  {"processes": [
    {"name": "saw", "command": ["saw"], "depends_on": ["coolant", "dust"]},
    {"name": "coolant", "command": ["coolant"], "depends_on": []},
    {"name": "dust", "command": ["dust"], "depends_on": []}
  ]}
  `

with scenarios, Killer = FakeKiller {}

fn in_scripted_shop(scene: fn()) {
  in_shop(shop, () => {
    for name in ["saw", "coolant", "dust"] { register(name, beats(300)) }
    scene()
  })
}

// Each program is started through the shell, whose last argument here is the program's name.
fn register(name: Str, script: Script) { Exec.register("/bin/sh", script, [name]) }
fn register_once(name: Str, script: Script) { Exec.register_once("/bin/sh", script, [name]) }
fn started_names() -> List<Text> { Exec.calls.map(words => words[words.size - 1]) }

// Sends a heartbeat after each second, and hangs once it has sent this many.
fn beats(count: Int) -> Script { Script { steps: beat_steps(count) + [:sleep(24h)] } }

// The same, but it exits with 3 half a second after the last.
fn crashes_after(count: Int) -> Script {
  Script { steps: beat_steps(count) + [:sleep(500ms)], code: 3 }
}

fn beat_steps(count: Int) -> List<ScriptStep> {
  var steps = List<ScriptStep>()
  for _ in 0..count { steps.extend([:sleep(1s), :stdout("heartbeat\n")]) }
  steps
}

// Returns the lines that were logged at least `from` after the first, each with that time. It's
// in tenths of a second, since a simulated start takes a few milliseconds.
fn log_of(process: HostProcess, from: Duration = 0s) -> List<Text> {
  var first: Moment? = none, lines = List<Text>()
  for line in process.stdout().lines() {
    (stamp, some(message)) = line.cut(' ') else panic("a line has no time")
    moment = time.parse(stamp) else panic("a line has no time")
    start = first else moment
    first = start
    elapsed = 100ms * ((moment - start).ms() / 100)
    if elapsed >= from { lines.push("{elapsed} {message}") }
  }

  lines
}

test "--check prints the starting order" {
  in_scripted_shop(() => {
    expect run_command("shop --check")
      == CommandResult { stdout: "coolant\ndust\nsaw, after coolant, dust\n" }
  })
}

test "a missing or wrong file is reported" {
  in_scripted_shop(() => {
    expect run_command("yard") == CommandResult {
      exit_code: 2,
      stderr: "supervisor: yard/processes.json: no such file or folder\n",
    }

    write_file("shop/processes.json", shop.replace("[]", `["saw"]`))
    expect run_command("shop") == CommandResult {
      exit_code: 2,
      stderr: "supervisor: processes.json: the dependencies form a cycle: saw -> coolant -> saw\n",
    }
  })
}

const chain = `
  {"processes": [
    {"name": "coolant", "command": ["./pump"], "depends_on": []},
    {"name": "dust", "command": ["./monitor"], "depends_on": ["coolant"]},
    {"name": "saw", "command": ["./saw"], "depends_on": ["coolant", "dust"]}
  ]}
  `

// Writes the chain, in which the process of this name has some more fields.
fn write_chain(name: Str, fields: Str) {
  name_field = "\"name\": \"{name}\""
  write_file("shop/processes.json", chain.replace(name_field, "{name_field}, {fields}"))
}

test "a grace period that's over 60 seconds or negative is refused, and nothing starts" {
  name = each("coolant", "dust", "saw")
  (seconds, reason) =
    each(("60.001", "60 seconds"), ("61", "60 seconds"), ("90", "60 seconds"), ("-1", "negative"))
  in_scripted_shop(() => {
    write_chain(name, `"grace_period": ` + seconds)
    for arguments in ["shop --check", "shop"] {
      refusal = run_command(arguments)
      expect refusal.exit_code == 2 and refusal.stdout == "" and Exec.calls.is_empty()
      expect refusal.stderr.contains("grace_period") and refusal.stderr.contains(reason)
    }
  })
}

test "a grace period may be 0 or 60 seconds, and the other times have no limit" {
  fields = each(
    `"grace_period": 60`,
    `"grace_period": 0, "startup_timeout": 120, "heartbeat_timeout": 90, `
      + `"restart_delay": 600, "restart_window": 86400`,
  )
  in_scripted_shop(() => {
    write_chain("saw", fields)
    expect run_command("shop --check")
      == CommandResult { stdout: "coolant\ndust, after coolant\nsaw, after coolant, dust\n" }
  })
}

test "the saw starts only once the slower of the two is sending heartbeats" {
  in_scripted_shop(() => {
    register("dust", Script { steps: [:stdout("warming up\n"), :sleep(5s)] + beat_steps(99) })
    supervisor = start_command("shop")
    wait(1m)
    expect log_of(supervisor) == [
      "0s coolant: starting",
      "0s dust: starting",
      "1s coolant: sending heartbeats",
      "6s dust: sending heartbeats",
      "6s saw: starting",
      "7s saw: sending heartbeats",
    ]
  })
}

test "a crash stops the saw at once, and they restart in order" (is_dust: Bool) {
  in_scripted_shop(() => {
    name = if is_dust { "dust" } else { "coolant" }
    register_once(name, crashes_after(5))
    supervisor = start_command("shop")
    wait(1m)
    expect log_of(supervisor, from: 5s) == [
      "5.5s {name}: exited with code 3",
      "5.5s saw: stopping, because it depends on {name}, which failed",
      "5.5s saw: ended by signal 15",
      "6.5s {name}: starting",
      "7.5s {name}: sending heartbeats",
      "7.5s saw: starting",
      "8.5s saw: sending heartbeats",
    ]
  })
}

test "a hang stops the saw, and a saw that ignores that is killed" {
  in_scripted_shop(() => {
    register_once("coolant", beats(5))
    register_once("saw", Script { ..beats(99), ignores_signals: true })
    supervisor = start_command("shop")
    wait(1m)
    expect log_of(supervisor, from: 5s) == [
      "7s coolant: went quiet: no heartbeat came in time",
      "7s saw: stopping, because it depends on coolant, which failed",
      "10s saw: killing, because it's still running after 3s",
      "10s saw: ended by signal 9",
      "10s coolant: stopping, because it went quiet",
      "10s coolant: ended by signal 15",
      "11s coolant: starting",
      "12s coolant: sending heartbeats",
      "12s saw: starting",
      "13s saw: sending heartbeats",
    ]
  })
}

test "the last heartbeat of a process that has died doesn't start the saw" {
  in_scripted_shop(() => {
    register_once("dust", Script { steps: [:sleep(1500ms), :stdout("heartbeat\n")] })
    supervisor = start_command("shop")
    wait(2s)
    expect log_of(supervisor, from: 1500ms) == ["1.5s dust: exited with code 0"]
  })
}

test "a heartbeat that grew old while the supervisor was held up doesn't start the saw" {
  in_scripted_shop(() => {
    register_once("coolant", beats(1))
    supervisor = start_command("shop")
    wait(500ms)
    supervisor.signal(:stop)
    wait(7s)
    supervisor.signal(:cont)
    wait(2s)
    expect started_names() == ["coolant", "dust"]
    expect log_of(supervisor, from: 1s) == ["8s dust: sending heartbeats"]
  })
}

test "half a heartbeat isn't completed by another process, or by the next copy" {
  in_scripted_shop(() => {
    register_once("coolant", Script { steps: [:stdout("heart"), :sleep(1s)] })
    for name in ["coolant", "dust"] {
      register(name, Script { steps: [:sleep(500ms), :stdout("beat\n"), :sleep(24h)] })
    }

    supervisor = start_command("shop")
    wait(5s)
    expect log_of(supervisor, from: 500ms)
      == ["1s coolant: exited with code 0", "2s coolant: starting"]
  })
}

test "shutdown stops the saw first, and kills whatever outlasts its grace period" {
  in_scripted_shop(() => {
    for name in ["saw", "dust"] {
      register(name, Script { ..beats(99), ignores_signals: true })
    }

    supervisor = start_command("shop")
    wait(10550ms)
    supervisor.signal(:term)
    wait(1s)
    supervisor.signal(:int)  // An impatient second signal doesn't cut the saw's time short.
    expect supervisor.wait_for_exit(1m) == 0
    expect log_of(supervisor, from: 5s) == [
      "10.5s shutting down, on signal 15",
      "10.5s saw: stopping, because the supervisor is shutting down",
      "13.5s saw: killing, because it's still running after 3s",
      "13.5s saw: ended by signal 9",
      "13.5s dust: stopping, because the supervisor is shutting down",
      "13.5s coolant: stopping, because the supervisor is shutting down",
      "13.5s coolant: ended by signal 15",
      "16.5s dust: killing, because it's still running after 3s",
      "16.5s dust: ended by signal 9",
      "16.5s shut down: nothing is running",
    ]
  })
}

test "each request to stop is a shutdown, and Ctrl-Z isn't" {
  signal: unix.SignalKind = each(:term, :int, :hup, :quit)
  in_scripted_shop(() => {
    supervisor = start_command("shop")
    wait(550ms)
    supervisor.signal(:tstp)
    wait(100ms)
    expect log_of(supervisor, from: 500ms) == ["500ms refusing to be suspended"]
    supervisor.signal(signal)
    expect supervisor.wait_for_exit(1s) == 0
    expect started_names() == ["coolant", "dust"] and Exec.signals == [:term, :term]
  })
}

test "nothing is started if SIGTTIN and SIGTTOU could suspend the supervisor" {
  in_scripted_shop(() => {
    set_ignored_signals(0)
    expect run_command("shop") == CommandResult {
      exit_code: 2,
      stderr: "supervisor: can't ignore SIGTTIN and SIGTTOU: /bin/sh: no such file or folder\n",
    }

    expect Exec.calls.all(words => words[0] == "/bin/sh")
  })
}

test "a process that keeps crashing is given up on, and the log says why the saw stays down" {
  in_scripted_shop(() => {
    register("coolant", crashes_after(2))
    supervisor = start_command("shop")
    wait(50550ms)
    supervisor.signal(:term)
    expect supervisor.wait_for_exit(1s) == 1
    expect log_of(supervisor, from: 13s) == [
      "13s coolant: exited with code 3",
      "13s saw: stopping, because it depends on coolant, which failed",
      "13s saw: ended by signal 15",
      "13s coolant: given up on, because it fails too often: its limit on restarts is 3 within 300s",
      "13s saw: staying down, because it depends on coolant, which was given up on",
      "50.5s shutting down, on signal 15",
      "50.5s dust: stopping, because the supervisor is shutting down",
      "50.5s dust: ended by signal 15",
      "50.5s shut down: nothing is running",
    ]
    expect started_names().count(name => name == "coolant") == 4
  })
}

test "a program that can't be started is retried, and then given up on" {
  in_scripted_shop(() => {
    register("dust", Script { runnable: false })
    supervisor = start_command("shop")
    wait(1m)
    expect log_of(supervisor, from: 3s) == [
      "3s dust: starting",
      "3s dust: couldn't be started: it isn't a program",
      "3s dust: given up on, because it fails too often: its limit on restarts is 3 within 300s",
      "3s saw: staying down, because it depends on dust, which was given up on",
    ]
    expect not started_names().has("saw")
  })
}

test "the supervisor carries on when its log can't be written, and says so by its exit code" {
  in_scripted_shop(() => {
    register_once("coolant", crashes_after(5))
    supervisor = start_command("shop")
    supervisor.close_output()
    wait(1m)
    expect started_names() == ["coolant", "dust", "saw", "coolant", "saw"]
    supervisor.signal(:term)
    expect supervisor.wait_for_exit(1s) == 3
  })
}

test "only one supervisor at a time can use a folder" {
  in_scripted_shop(() => {
    first = start_command("shop")
    wait(5s)
    expect run_command("shop")
      == CommandResult { exit_code: 2, stderr: "supervisor: another supervisor is using shop\n" }
    expect run_command("shop --check").exit_code == 0 and Exec.calls.size == 3

    first.signal(:kill)
    wait(1s)
    _ = start_command("shop")
    wait(5s)
    expect Exec.calls.size == 6
  })
}

// Plays the killing of a process's tracker, which leaves its program and a helper as orphans.
fn leave_stray(name: Str, can_be_killed: Bool) {
  start = started_names().find_last_where(started => started == name) else panic("it never started")
  pid = Set.of(Exec.pid.calls.filter_map(call => call.result)).keys()[start]
  helper = if can_be_killed { 8888 } else { undying_pid }
  Exec.orphans.extend([Orphan { pid }, Orphan { pid: helper, is_running: true }])
  _ = main_host().run_function(() => ProcessControl.signal(pid, :kill))
}

test "a stray that can't be killed is logged, and doesn't keep the saw from being stopped" {
  in_scripted_shop(() => {
    supervisor = start_command("shop")
    wait(5550ms)
    leave_stray("coolant", can_be_killed: false)
    wait(20ms)
    expect Exec.signals == [:kill, :term]  // The first is this test's.
    expect run_command("shop --status").stdout.starts_with("coolant: stopping\n")
    wait(230ms)
    expect log_of(supervisor, from: 5s) == [
      "5.5s coolant: ended by signal 9",
      "5.5s coolant: killing process 7777, which may not be one that it started",
      "5.5s saw: stopping, because it depends on coolant, which failed",
      "5.5s saw: ended by signal 15",
      "5.7s coolant: may have left something running that can't be killed",
    ]

    wait(1m)
    expect run_command("shop --status").stdout
      == "coolant: running\ndust: running\nsaw: running\nsomething may still be running\n"
    supervisor.signal(:term)
    expect supervisor.wait_for_exit(1s) == 0
    expect supervisor.stdout().ends_with(" shut down: something may still be running\n")
  })
}

test "the last line tells of a stray at any exit, and the exit code doesn't" {
  can_be_killed = each(true, false)
  is_during_shutdown = each(true, false)
  gives_up = each(true, false)
  in_scripted_shop(() => {
    register_once("dust", crashes_after(5))
    register("coolant", Script { ..beats(300), ignores_signals: is_during_shutdown })
    if gives_up { register("dust", crashes_after(1)) }
    supervisor = start_command("shop")
    wait(5050ms)
    if not is_during_shutdown { leave_stray("dust", can_be_killed) }
    wait(1m)
    supervisor.signal(:term)
    if is_during_shutdown {
      wait(150ms)
      leave_stray("coolant", can_be_killed)
    }

    expect supervisor.wait_for_exit(1s) == Int(gives_up)

    log = supervisor.stdout()
    verdict = if can_be_killed { "nothing is running" } else { "something may still be running" }
    expect log.ends_with(" shut down: {verdict}\n") and log.count("shut down: ") == 1
    expect log.count("may have left something running") == Int(not can_be_killed)
  })
}

// Whether another program could lock this without waiting.
fn can_lock(path: Path) -> Bool {
  main_host().run_function(() => {
    _lock = io.lock(path, 0s) catch e {
      expect e.reason is :busy
      return false
    }

    true
  })
}

// Across a network share only the file's lock counts, so the folder's mustn't stand in for it.
test "each lock is held until the last process has gone" {
  in_scripted_shop(() => {
    register("coolant", Script { ..beats(300), ignores_signals: true })
    supervisor = start_command("shop")
    wait(2m)
    expect started_names().has("saw") and not can_lock("shop/lock") and not can_lock("shop/")
    supervisor.signal(:term)
    wait(2900ms)
    expect not can_lock("shop/lock") and not can_lock("shop/")
    expect supervisor.wait_for_exit(1s) == 0
    expect can_lock("shop/lock") and can_lock("shop/")
  })
}

type Role = coolant | dust | saw
type Beats = Int where 0 <= it <= 6

// How a process goes wrong on one of its starts.
data Mishap { role: Role, beats: Beats, hangs: Bool, is_stubborn: Bool }

// Reads a log from top to bottom, and checks each line against what came before it.
fn check_rules(log: [Text]) {
  var running = Set<Text>(), beating = Set<Text>(), is_saw_cutting = false, starts = List<Text>()
  var lost_at: Text? = none  // This is set while the saw is cutting without one of the others.
  for line in log {
    [time, subject, event, ..] = line.words().list() else panic("a short line")
    expect lost_at is none or lost_at == time
    name = subject.strip_suffix(":") else continue
    match event {
      "starting" => {
        expect running.add(name) and (name == "saw" or not running.has("saw"))
        expect name != "saw" or (beating.has("coolant") and beating.has("dust"))
        starts.push(name)
        if name == "saw" { is_saw_cutting = true }
      }
      "sending" => beating.add(name)
      "went" => beating.swap_remove(name)
      "stopping," | "killing," => {
        expect name == "saw" or not running.has("saw")
        beating.swap_remove(name)
        if name == "saw" { is_saw_cutting = false }
      }
      "exited" | "ended" => {
        expect running.swap_remove(name)
        beating.swap_remove(name)
        if name == "saw" { is_saw_cutting = false }
      }
      else => expect event is "given" | "staying"
    }

    is_protected = beating.has("coolant") and beating.has("dust")
    lost_at = if is_saw_cutting and not is_protected { time } else { none }
  }

  expect running.is_empty()
  for name in ["coolant", "dust"] { expect starts.count(started => started == name) <= 4 }
}

test "the rules hold however the three misbehave together" (
  mishaps: List<Mishap>,
  half_seconds: u8,
) {
  in_scripted_shop(() => {
    for mishap in mishaps {
      script = if mishap.hangs { beats(mishap.beats) } else { crashes_after(mishap.beats) }
      register_once(mishap.role.name, Script { ..script, ignores_signals: mishap.is_stubborn })
    }

    supervisor = start_command("shop")
    wait(500ms * (Int(half_seconds) + 1))
    supervisor.signal(:term)
    exit_code = supervisor.wait_for_exit(6100ms)  // That's two grace periods, one after the other.
    expect exit_code == if supervisor.stdout().contains("given up on") { 1 } else { 0 }
    check_rules(log_of(supervisor))
  })
}

fn make_saw_manual() {
  write_file("shop/processes.json", shop.replace(`["saw"]`, `["saw"], "manual_start": true`))
}

test "a manual saw is held from the start, and --check doesn't show it" {
  in_scripted_shop(() => {
    make_saw_manual()
    expect run_command("shop --check").stdout == "coolant\ndust\nsaw, after coolant, dust\n"
    supervisor = start_command("shop")
    wait(1m)
    expect log_of(supervisor)[0] == "0s saw: held" and started_names() == ["coolant", "dust"]
  })
}

test "a saved hold keeps a process and its dependents down" {
  in_scripted_shop(() => {
    write_file("shop/holds.json", `{"held": ["dust"]}`)
    supervisor = start_command("shop")
    wait(1m)
    expect log_of(supervisor)
      == ["0s dust: held", "0s coolant: starting", "1s coolant: sending heartbeats"]
  })
}

test "a supervisor that can't read its saved holds starts nothing" {
  damaged = each("", `{}`, `{"held": ["saw"`, `{"held": null}`, `{"held": [], "more": ["saw"]}`)
  in_scripted_shop(() => {
    write_file("shop/holds.json", damaged)
    refusal = run_command("shop")
    expect refusal.exit_code == 2 and refusal.stdout == "" and Exec.calls.is_empty()
    expect refusal.stderr.starts_with("supervisor: can't read the saved holds: holds.json: ")
    expect run_command("shop --check") == refusal
  })
}

test "a hold fails after a warning of a stray, but takes effect and is saved" {
  is_from_the_hold = each(true, false)
  in_scripted_shop(() => {
    register("saw", Script { ..beats(300), ignores_signals: is_from_the_hold })
    supervisor = start_command("shop")
    wait(5050ms)
    if not is_from_the_hold { leave_stray("coolant", can_be_killed: false) }
    wait(10s)
    hold = start_command("shop --hold saw")
    wait(150ms)
    if is_from_the_hold { leave_stray("saw", can_be_killed: false) }
    expect hold.wait_for_exit(1s) == 2 and hold.stdout() == ""
    expect hold.stderr()
      == "supervisor: the hold of saw failed: it's in effect, but something may still be running\n"

    expect run_command("shop --status").stdout.contains("saw: down, held\n")
    supervisor.signal(:term)
    expect supervisor.wait_for_exit(1s) == 0
    expect run_command("shop --status").stdout.ends_with("saw: down, held\n")
  })
}

test "a held saw that's renamed doesn't start, until its old name is released" {
  in_scripted_shop(() => {
    write_file("shop/holds.json", `{"held": ["saw"]}`)
    write_file("shop/processes.json", chain.replace(`"saw"`, `"bridge"`))
    for arguments in ["shop", "shop --check"] {
      refusal = start_command(arguments)
      expect refusal.wait_for_exit(1s) == 2 and refusal.stdout() == "" and Exec.calls.is_empty()
      expect refusal.stderr()
        == "supervisor: held, but not in processes.json: saw. If it was renamed, --hold the new name. Then --release the old one\n"
    }

    expect run_command("shop --hold bridge") == CommandResult { stdout: "bridge: held\n" }
    expect run_command("shop --status").stdout.lines() == [
      "no supervisor is running",
      "coolant: down",
      "dust: down, waiting for coolant",
      "bridge: down, held",
      "saw: held, but not in processes.json",
    ]

    expect run_command("shop --release saw") == CommandResult { stdout: "saw: released\n" }
    expect run_command("shop --release saw") == CommandResult {
      exit_code: 2,
      stderr: "supervisor: the release of saw failed: no process has that name\n",
    }

    expect run_command("shop --check")
      == CommandResult { stdout: "coolant\ndust, after coolant\nbridge, after coolant, dust\n" }

    write_file("shop/holds.json", `{"held": ["saw", "dust", "Wire"]}`)
    expect run_command("shop --status").stdout.lines() == [
      "no supervisor is running",
      "coolant: down",
      "dust: down, held",
      "bridge: down, waiting for coolant, dust",
      "Wire: held, but not in processes.json",
      "saw: held, but not in processes.json",
    ]
  })
}

test "the refusal has every held name that's missing, however many there are" {
  names = List.filled_by(500, number => "wire saw {number.zero_pad(3)}")
  in_scripted_shop(() => {
    write_file("shop/holds.json", `{"held": ` + json.encode(names.reversed() + ["saw"]) + "}")
    refusal = run_command("shop")
    expect refusal.exit_code == 2 and refusal.stderr.contains(": {names.join(", ")}. If it")
    expect run_command("shop --check") == refusal and Exec.calls.is_empty()
  })
}
