// supervisor FOLDER [--check | --status | --hold NAME | --release NAME | --restart NAME]
//
// Reads FOLDER/processes.json, and keeps its processes running.
import cli
import error
import exec
import io
import sockets
import system
import tasks
import unix
import ./commands { Command }
import ./desk
import ./holds
import ./home { Home }
import ./locks
import ./lookout
import ./plan { Plan }
import ./runner
import ./strays { Strays }
import ./suspension
import ./threads

// Keeps a stone saw's control processes running, in dependency order.
data Options {
  folder: cli.File,  // the folder that has processes.json
  check: Bool,       // print the starting order, and start nothing
  status: Bool,      // print each process's state
  hold: Text?,       // stop this process and its dependents, and keep them down
  release: Text?,    // lift this process's hold, and any give-up
  restart: Text?,    // stop this process and its dependents, and start them again
}
  where Int(check)
        + Int(status)
        + Int(hold is not none)
        + Int(release is not none)
        + Int(restart is not none)
      <= 1, "give only one of --check, --status, --hold, --release and --restart"

Options is cli.Cli {
  folder as "FOLDER",
  hold as "--hold NAME",
  release as "--release NAME",
  restart as "--restart NAME"
}

fn Options.command(self) -> Command? {
  if @hold is some(name) { return :change(:hold, name) }
  if @release is some(name) { return :change(:release, name) }
  if @restart is some(name) { return :change(:restart, name) }
  if @status { :status } else { none }
}

fn report(message: Str) -> u8 { io.report(2, "supervisor: {system.unquoted_line(message)}") }

fn print_order(processes: Plan) {
  for id, entry in processes.entries {
    needs = processes.needs[id]
    after = if needs.is_empty() { "" } else { ", after {processes.names(needs)}" }
    Console.print("{entry.name}{after}")
  }
}

fn print_answer(folder: Path, command: Command) -> u8 {
  lines = commands.run(folder, command) catch e {
    reason: Text = match e {
      commands.Failure(failure) => failure.reason
      io.Error(cause) => cause.unquoted()
      plan.LoadError(failure) => failure.reason
      error.Error(cause) => "{cause}"
      holds.NotPutBack(cause) => "{cause}"
    }

    return report(match command {
      :status => reason
      :change(verb, name) => "the {verb.name} of {name} failed: {reason}"
    })
  }

  for line in lines { Console.print(line) }
  0
}

fn main() -> u8 {
  // The plan that's run is the one in the file.
  claim before runner.run(running, _, _, _, _) {
    any plan.parse(parsed) returned found {
      found == running and any io.read(_, _) returned contents { contents == parsed }
    }
  }

  // Its holds were read once the locks were taken, so no command can have saved one since.
  claim before runner.run(_, held, _, _, _) {
    locks.for_supervisor returned some(_)
      and (after locks.for_supervisor(_) returned _ { holds.load_for returned _ })
      and last holds.load_for returned saved
      and identical(saved, held)
  }

  // No saved hold is dropped: each one holds a process of the plan that's run.
  claim before runner.run(running, held, _, _, _) {
    every name in held {
      any entry in running.entries { entry.name == name }
    }
  }

  // A signal that can be caught never kills the processes, or suspends the supervisor. Those that
  // would do neither are left alone, since catching one would begin a shutdown.
  claim before sockets.receive_signals(caught, _) {
    every signal: unix.SignalKind {
      caught.has(signal) == (signal.can_be_received and signal is not :winch | :chld | :cont)
    }
  }

  // Only the locks, the operator's commands and the lookout change anything in the folder.
  claim never uses files except [
    io.read,
    locks.for_supervisor,
    holds.load,
    commands.run,
    desk.serve,
    lookout.watch,
    exec.start,
    exec.replace,
  ]

  // The exit code is 1 after a give-up, and after no other run.
  claim before tasks.Exit.quit(code) {
    every runner.run(_, _, _, _, _) returned outcome { (code == 1) == (outcome is :gave_up) }
  }

  // After a run it quits with that code, while the signals are still caught.
  claim if succeeds { runner.run never returned _ }

  options = cli.read<Options>("supervisor", reject_repeats: true) catch e { return cli.report(e) }
  folder = options.folder.path()
  if options.command() is some(command) { return print_answer(folder, command) }

  if not options.check {
    suspension.ignore_terminal_signals() catch e {
      return report("can't ignore SIGTTIN and SIGTTOU: {e}")
    }
  }

  processes = plan.load(folder) catch e { return report(e.reason) }
  if options.check {
    _ = holds.load_for(folder, processes) catch e { return report("{e}") }
    print_order(processes)
    return 0
  }

  taken = locks.for_supervisor(folder) catch e { return report(e.unquoted()) }
  some(kept) = taken else return report("another supervisor is using {folder.display()}")
  home = Home { path: folder, folder: kept.folder_details }
  saved_holds = holds.load_for(folder, processes) catch e { return report("{e}") }
  adopted = Strays.adopt() catch e { return report("can't adopt stray processes: {e}") }
  sockets.receive_signals(runner.caught_signals, signals => {
    (outcome, is_log_whole) = threads.run(home, processes, saved_holds, adopted, signals)

    // A return would stop catching the signals, and a late one would then replace the exit code.
    tasks.quit(match outcome {
      :gave_up => 1
      :clean => if is_log_whole { 0 } else { 3 }
    })
  })
}
