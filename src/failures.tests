// What happens when a process crashes, hangs or can't be started, as the log tells it.
import exec { Script }
import server/scenarios { start_command, wait }
import ./scripts {
  beats, crashes_after, in_scripted_shop, log_of, register, register_once, started_names,
}

with scenarios

test "a crash stops the saw at once, and they restart in order" (is_dust: Bool) {
  in_scripted_shop(() => {
    name = if is_dust { "dust" } else { "coolant" }
    register_once(name, crashes_after(5))
    supervisor = start_command("shop")
    wait(1m)
    expect log_of(supervisor, from: 5s) == [
      "5.5s {name}: exited with code 3",
      "5.5s saw: stopping, because it depends on {name}, which failed",
      "5.5s saw: ended by signal 15",
      "6.5s {name}: starting",
      "7.5s {name}: sending heartbeats",
      "7.5s saw: starting",
      "8.5s saw: sending heartbeats",
    ]
  })
}

test "a hang stops the saw, and a saw that ignores that is killed" {
  in_scripted_shop(() => {
    register_once("coolant", beats(5))
    register_once("saw", Script { ..beats(99), ignores_signals: true })
    supervisor = start_command("shop")
    wait(1m)
    expect log_of(supervisor, from: 5s) == [
      "7s coolant: went quiet: no heartbeat came in time",
      "7s saw: stopping, because it depends on coolant, which failed",
      "10s saw: killing, because it's still running after 3s",
      "10s saw: ended by signal 9",
      "10s coolant: stopping, because it went quiet",
      "10s coolant: ended by signal 15",
      "11s coolant: starting",
      "12s coolant: sending heartbeats",
      "12s saw: starting",
      "13s saw: sending heartbeats",
    ]
  })
}

test "a process that keeps crashing is given up on, and the log says why the saw stays down" {
  in_scripted_shop(() => {
    register("coolant", crashes_after(2))
    supervisor = start_command("shop")
    wait(50550ms)
    supervisor.signal(:term)
    expect supervisor.wait_for_exit(1s) == 1
    expect log_of(supervisor, from: 13s) == [
      "13s coolant: exited with code 3",
      "13s saw: stopping, because it depends on coolant, which failed",
      "13s saw: ended by signal 15",
      "13s coolant: given up on, because it fails too often: its limit on restarts is 3 within 300s",
      "13s saw: staying down, because it depends on coolant, which was given up on",
      "50.5s shutting down, on signal 15",
      "50.5s dust: stopping, because the supervisor is shutting down",
      "50.5s dust: ended by signal 15",
      "50.5s shut down: nothing is running",
    ]
    expect started_names().count(name => name == "coolant") == 4
  })
}

test "a program that can't be started is retried, and then given up on" {
  in_scripted_shop(() => {
    register("dust", Script { runnable: false })
    supervisor = start_command("shop")
    wait(1m)
    expect log_of(supervisor, from: 3s) == [
      "3s dust: starting",
      "3s dust: couldn't be started: it isn't a program",
      "3s dust: given up on, because it fails too often: its limit on restarts is 3 within 300s",
      "3s saw: staying down, because it depends on dust, which was given up on",
    ]
    expect not started_names().has("saw")
  })
}

test "the supervisor carries on when its log can't be written, and says so by its exit code" {
  in_scripted_shop(() => {
    register_once("coolant", crashes_after(5))
    supervisor = start_command("shop")
    supervisor.close_output()
    wait(1m)
    expect started_names() == ["coolant", "dust", "saw", "coolant", "saw"]
    supervisor.signal(:term)
    expect supervisor.wait_for_exit(1s) == 3
  })
}

type Role = coolant | dust | saw
type Beats = Int where 0 <= it <= 6

// How a process goes wrong on one of its starts.
data Mishap { role: Role, beats: Beats, hangs: Bool, is_stubborn: Bool }

// Reads a log from top to bottom, and checks each line against what came before it.
fn check_rules(log: [Text]) {
  var running = Set<Text>(), beating = Set<Text>(), is_saw_cutting = false, starts = List<Text>()
  var lost_at: Text? = none  // This is set while the saw is cutting without one of the others.
  for line in log {
    [time, subject, event, ..] = line.words().list() else panic("a short line")
    expect lost_at is none or lost_at == time
    name = subject.strip_suffix(":") else continue
    match event {
      "starting" => {
        expect running.add(name) and (name == "saw" or not running.has("saw"))
        expect name != "saw" or (beating.has("coolant") and beating.has("dust"))
        starts.push(name)
        if name == "saw" { is_saw_cutting = true }
      }
      "sending" => beating.add(name)
      "went" => beating.swap_remove(name)
      "stopping," | "killing," => {
        expect name == "saw" or not running.has("saw")
        beating.swap_remove(name)
        if name == "saw" { is_saw_cutting = false }
      }
      "exited" | "ended" => {
        expect running.swap_remove(name)
        beating.swap_remove(name)
        if name == "saw" { is_saw_cutting = false }
      }
      else => expect event is "given" | "staying"
    }

    is_protected = beating.has("coolant") and beating.has("dust")
    lost_at = if is_saw_cutting and not is_protected { time } else { none }
  }

  expect running.is_empty()
  for name in ["coolant", "dust"] { expect starts.count(started => started == name) <= 4 }
}

test "the rules hold however the three misbehave together" (
  mishaps: List<Mishap>,
  half_seconds: u8,
) {
  in_scripted_shop(() => {
    for mishap in mishaps {
      script = if mishap.hangs { beats(mishap.beats) } else { crashes_after(mishap.beats) }
      register_once(mishap.role.name, Script { ..script, ignores_signals: mishap.is_stubborn })
    }

    supervisor = start_command("shop")
    wait(500ms * (Int(half_seconds) + 1))
    supervisor.signal(:term)
    exit_code = supervisor.wait_for_exit(6100ms)  // That's two grace periods, one after the other.
    expect exit_code == if supervisor.stdout().contains("given up on") { 1 } else { 0 }
    check_rules(log_of(supervisor))
  })
}
