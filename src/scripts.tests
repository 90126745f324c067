// Helpers for tests whose shop has scripts in place of its programs, and which read its log.
import exec { Script, ScriptStep }
import time
import server/scenarios { HostProcess }
import ./scenes { in_shop }

with scenarios

pub const shop_file = `
  {"processes": [
    {"name": "saw", "command": ["saw"], "depends_on": ["coolant", "dust"]},
    {"name": "coolant", "command": ["coolant"], "depends_on": []},
    {"name": "dust", "command": ["dust"], "depends_on": []}
  ]}
  `

pub const chain_file = `
  {"processes": [
    {"name": "coolant", "command": ["./pump"], "depends_on": []},
    {"name": "dust", "command": ["./monitor"], "depends_on": ["coolant"]},
    {"name": "saw", "command": ["./saw"], "depends_on": ["coolant", "dust"]}
  ]}
  `

// Its three programs send heartbeats, unless the scene registers other scripts.
pub fn in_scripted_shop(scene: fn()) {
  in_shop(shop_file, () => {
    for name in ["saw", "coolant", "dust"] { register(name, beats(300)) }
    scene()
  })
}

// Each program is started through the shell, whose last argument here is the program's name.
pub fn register(name: Str, script: Script) { Exec.register("/bin/sh", script, [name]) }

pub fn register_once(name: Str, script: Script) { Exec.register_once("/bin/sh", script, [name]) }

pub fn started_names() -> List<Text> { Exec.calls.map(words => words[words.size - 1]) }

// Sends a heartbeat after each second, and hangs once it has sent this many.
pub fn beats(count: Int) -> Script { Script { steps: beat_steps(count) + [:sleep(24h)] } }

// The same, but it exits with 3 half a second after the last.
pub fn crashes_after(count: Int) -> Script {
  Script { steps: beat_steps(count) + [:sleep(500ms)], code: 3 }
}

pub fn beat_steps(count: Int) -> List<ScriptStep> {
  var steps = List<ScriptStep>()
  for _ in 0..count { steps.extend([:sleep(1s), :stdout("heartbeat\n")]) }
  steps
}

// Returns the lines that were logged at least `from` after the first, each with that time. It's
// in tenths of a second, since a simulated start takes a few milliseconds.
pub fn log_of(process: HostProcess, from: Duration = 0s) -> List<Text> {
  var first: Moment? = none, lines = List<Text>()
  for line in process.stdout().lines() {
    (stamp, some(message)) = line.cut(' ') else panic("a line has no time")
    moment = time.parse(stamp) else panic("a line has no time")
    start = first else moment
    first = start
    elapsed = 100ms * ((moment - start).ms() / 100)
    if elapsed >= from { lines.push("{elapsed} {message}") }
  }

  lines
}
