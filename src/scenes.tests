// Helpers for tests that run the real main on a simulated machine, whose shop is the folder `shop`.
import json
import server/scenarios { CommandResult, HostProcess, run_command, start_command, wait, write_file }
import ./main as program
import ./plan { Entry }
import ./stand_ins { Floor, Run }

pub const coolant = Entry { name: "coolant", command: ["coolant"], depends_on: [] }
pub const dust = Entry { name: "dust", command: ["dust"], depends_on: [] }
pub const saw = Entry { name: "saw", command: ["saw"], depends_on: ["coolant", "dust"] }

// The text of a processes.json.
pub fn file_of(entries: List<Entry>) -> Text { `{"processes": ` + json.encode(entries) + "}" }

// Runs a scene in a shop that has this processes.json. `programs` plays any that has no script.
pub fn in_shop(file: Str, programs: concurrent fn(Str) -> u8 = no_programs, scene: fn()) {
  scenarios.run(
    program.main,
    autostart: false,
    files: [("shop/processes.json", file)],
    other_programs: programs,
    () => {
      // A scene can't exec, so here SIGTTIN and SIGTTOU are ignored from the start.
      set_ignored_signals(0x300000)
      scene()
    },
  )
}

pub fn no_programs(name: Str) -> u8 { panic("{name} was started, and has no script") }

// The same, with a supervisor that has just been started, and stand-ins for its programs.
pub fn in_running_shop(entries: List<Entry>, scene: fn(HostProcess)) {
  in_shop(file_of(entries), stand_ins.play, () => scene(start_command("shop")))
}

// The mask's lowest bit is for signal 1.
pub fn set_ignored_signals(mask: Int) {
  write_file("/proc/self/status", "SigIgn:\t{mask.hex(16)}\n")
}

// A command that succeeds with these lines.
pub fn prints(lines: [Text]) -> CommandResult { CommandResult { stdout: lines.join("\n") + "\n" } }

// A command that fails for this reason.
pub fn says(reason: Str) -> CommandResult {
  CommandResult { exit_code: 2, stderr: "supervisor: {reason}\n" }
}

// The status, on one line.
pub fn status_line() -> Text {
  answer = run_command("shop --status")
  expect answer.exit_code == 0 and answer.stderr == ""
  answer.stdout.lines().join("; ")
}

// What the log says after the first time that it says this.
pub fn messages_after(supervisor: HostProcess, message: Str) -> List<Text> {
  messages =
    supervisor.stdout().lines().map(line => Text(line.cut(' ').1 else panic("a line has no time")))
  copy messages[(messages.find(message) else panic("the log never says that")) + 1..]
}

// Rounds to tenths of a second, since each simulated call takes a millisecond or so.
pub fn tenths(span: Duration) -> Duration { 100ms * ((span + 20ms) / 100ms) }

// What became of one start, with its times since `launch`.
pub fn describe(run: Run, launch: Moment) -> Text {
  told = if run.told_to_stop is some(moment) { ", told at {tenths(moment - launch)}" } else { "" }
  "{run.name} at {tenths(run.started - launch)}{told}, {run.ending} at {tenths(run.last_seen - launch)}"
}

// What became of each start, in tenths of a second since the first.
pub fn history() -> List<Text> {
  runs = Floor.runs()
  runs.map(run => {
    start = "{run.name} at {tenths(run.started - runs[0].started)}"
    told = run.told_to_stop else return start
    "{start}, told at {tenths(told - runs[0].started)}, {run.ending} at {tenths(run.last_seen - runs[0].started)}"
  })
}

pub fn expect_nothing_restarted(supervisor: HostProcess) {
  wait(10s)
  expect not supervisor.stdout().contains("restart")
  expect Floor.runs().all(run => run.told_to_stop is none)
}
