# Stone saw supervisor

Runs a stone saw's control programs on Linux, and watches their heartbeats. When one exits or goes
quiet, it stops whatever depends on that one, waits, and restarts them in dependency order. It gives
up on a process that restarts too often, and kills one that ignores a request to stop.

    stet build                  # writes tmp/main. To ship it, `stet release` writes out/
    tmp/main example --check    # checks the file and the saved holds, and prints the starting order
    tmp/main example            # runs until Ctrl-C, SIGTERM or another signal below
    tmp/main example --status   # from another terminal, as are --hold, --release and --restart NAME

The example's coolant pump hangs after two seconds. You'll see the saw stopped, both restarted, and
the pump given up on when it hangs again.

It needs /proc and /bin/sh. The shell and the supervisor's own file should be on a local disk.

The log goes to standard output. The exit code is 0 after a shutdown, 1 if a process is still given
up on, 2 if the supervisor couldn't start, and otherwise 3 if some of the log couldn't be written.

## The file
The argument is a folder that has a `processes.json`, like [this one](example/processes.json). The
processes run in that folder. The supervisor and its commands keep `lock`, `socket`, `holds.json`
and a few other `holds.*` files there. Each process has these fields, whose times are in seconds and
may have fractions.

| Field | Default | Meaning |
|-|-|-|
| `name` | required | What the log and `depends_on` call it |
| `command` | required | The program and its arguments. No shell syntax is interpreted |
| `depends_on` | required | The processes that have to be sending heartbeats while it runs |
| `startup_timeout` | 10 | How long it may take over its first heartbeat |
| `heartbeat_timeout` | 2 | How long it may take over each later one |
| `grace_period` | 3 | How long it has between SIGTERM and SIGKILL. A file with over 60 is refused |
| `restart_delay` | 1 | The least time between its exit and its next start |
| `max_restarts` | 3 | If it fails with this many restarts in its window, it's given up on |
| `restart_window` | 300 | How far back restarts are counted |
| `manual_start` | false | If true, it starts only on a `--release`, once for each |

**The saw's `depends_on` has to list coolant and dust monitoring.** That's all that ties it to them.

## Heartbeats
A control program prints the line `heartbeat` on its standard output, and flushes it. It should do
that from its working loop, and only while it's really doing its job. Other lines there are ignored,
and its standard error is passed through. On SIGTERM it should make its machine safe, and exit.

Killing a program doesn't cut its motor's power, so this is no substitute for a hardware interlock.

## Changing a blade
**A hold doesn't replace locking out the power.** It keeps a program from running, and can't keep a
motor from turning.

**With no supervisor, `held` and `down` don't show that nothing was left running.** The commands then
look only at the files. So if the status begins with `no supervisor is running`, look for the saw's
program yourself.

1. Hold the saw, and wait for the answer. If the command fails, read its reason, and don't go on.

       $ tmp/main shop --hold saw
       saw: held

2. Look at the shop. A last line of `something may still be running` means just that.

       $ tmp/main shop --status
       coolant: running
       dust: running
       saw: down, held

3. Lock out the power, and change the blade. The hold lasts even if the supervisor is restarted.
4. Stand clear, restore the power, and release the saw. **It may start at once.**

       $ tmp/main shop --release saw
       saw: released

To keep the saw from ever starting unasked, as after the pump has failed and come back, give it
`"manual_start": true`. It's then held when the supervisor starts, and again whenever it exits, goes
quiet or is told to stop.

## Restarting one process
After installing a new pump program, or when the dust monitor's readings stick:

    $ tmp/main shop --restart coolant
    coolant: restarted

The saw is stopped, and then the pump. The pump is started once its `restart_delay` is over, and the
command returns at its first heartbeat. **The saw then starts by itself,** unless it's held or has
`manual_start`. Interrupting the command doesn't call the restart off. `processes.json` isn't read
again, so put the new program where the old one was.

## Replacing the folder
Files inside the folder can be replaced while the shop runs. But if the path that the supervisor was
given no longer leads to its folder, as when a copy is swapped in or a link is pointed elsewhere, it
logs `shutting down, because its folder was moved or replaced`, and shuts down as usual.

Until its processes have gone, it locks whatever folder is at that path. So a second supervisor
starts nothing, and a command waits for the shutdown, or fails after 5 seconds. It also adds its
holds to that folder's, in case the copy is older than they are.

- **The first 0.1 s after a swap isn't covered, so wait a second before you give a command.** In that
  moment a command finds no supervisor, and may say `held` or `down` of a saw that's running, and a
  second supervisor can start. It lasts longer while the disk is stuck or the supervisor is
  suspended.
- A folder that's put there when no supervisor is running has only its own holds. That includes one
  that comes after this shutdown has finished. Copy `holds.json` last, and check the status.
- A relative path is followed from the folder that the supervisor was started in, wherever that goes.
  So `.` always leads to its folder, and that swap isn't noticed. Give the whole path.

## The commands
| Option | What it does |
|-|-|
| `--status` | Prints each process as `starting`, `running`, `stopping`, `down` or `given up`, and whether it's held or what it's waiting for |
| `--hold NAME` | Stops its dependents and then it, as a shutdown would, and returns once they've gone. This uses no restarts. If it can't be saved, or after a warning of a stray, it takes effect but the command fails |
| `--release NAME` | Lifts its hold and any give-up, and forgets its failures and restarts. It and its dependents then start by the usual rules |
| `--restart NAME` | Stops its dependents and then it, as a shutdown would, starts it again, and returns at the new copy's first heartbeat. One that's already down is only started. This neither uses restarts nor forgets them, and nothing is saved |

A release is refused if the process is neither held nor given up on, if it or a dependent has yet to
go, during a shutdown, or if it can't be saved. A `manual_start` process's is also refused unless it
can start at once.

A restart is refused with no supervisor, during a shutdown, or while another restart of that process
is under way. It's also refused if the process is held, has `manual_start`, or has failed with no
restarts left, or if anything that it depends on is held, being restarted or not running. If a
shutdown, a hold, a failure or another restart brings one of those about later, the command fails
then. So it does if the new copy exits or goes quiet before its first heartbeat, which is a failure
like any other.

A command exits with 0, or else prints its reason on standard error and exits with 2.

With no supervisor, the other commands work on `processes.json` and the saved holds. If `holds.json`
can't be read, a supervisor starts nothing and `--check` fails. Mend that file, which is like
`{"held": ["saw"]}`, or delete it to lift every hold.

The same goes while a saved hold names no process, as after a held saw is renamed. The status then
ends with a line such as `saw: held, but not in processes.json`. Hold the new name, and then release
the old one. A hold goes by name alone, so if you give that name to another process, it holds that.

A running supervisor is reached through the Unix socket `socket`, so only from the same machine. If
it doesn't take a request within 5 seconds, the command fails then, and changes nothing, then or
later. Once it has taken one, the command waits for as long as that needs.

Holding, releasing and restarting need leave to write to the folder. Anyone who can get into it can
ask for the status, and could keep the commands from being served, so close it to users you don't
trust.

## Stopping it
| Signal | What it does |
|-|-|
| SIGTERM, SIGINT, SIGHUP, SIGQUIT, SIGUSR1, SIGUSR2, SIGALRM, SIGXCPU, SIGVTALRM, SIGPROF, SIGIO, SIGPWR, and 34 to 64 | Begins a shutdown, in which the saw stops first and each process gets its grace period. During a shutdown, it changes nothing |
| SIGKILL, SIGILL, SIGTRAP, SIGABRT, SIGBUS, SIGFPE, SIGSEGV, SIGSTKFLT, SIGSYS, 32 and 33 | **Kills the supervisor outright,** and all its processes with no SIGTERM and no line in the log. Stet can't catch these |
| SIGSTOP | Suspends the supervisor, so nothing is watched until SIGCONT |
| Any other, such as SIGWINCH, SIGPIPE or Ctrl-Z | Neither ends nor suspends it |

The log's last line is `shut down: nothing is running`. But if it has warned at any time in the run
that a process may have left something that can't be killed, the line is
`shut down: something may still be running`. The exit code doesn't show this.

**A service manager must send SIGTERM to the supervisor alone, and wait out the grace periods,**
which add up along a chain of dependencies. If it signals every process at once, the pump can end
while the saw is still stopping. With systemd, set `KillMode=mixed` and a `TimeoutStopSec`
that's longer than their sum.

## Limits
A "stray" is something that a control program started and left behind. "Replacing the folder" has
limits of its own.

- **If the supervisor and its `stet-exec` trackers all get SIGKILL together, what the control
  programs started runs on.** That includes a saw whose script didn't `exec` it, and the commands
  then call it `held` and `down`. Only something outside can prevent this, such as a service manager
  that kills the whole control group.
- **A saw that can't be killed is treated as gone,** once the log has warned of it. The pump may then
  be stopped or restarted, and a second saw started beside it. The warning is forgotten when the
  supervisor exits, so the status then says `down`, and a hold succeeds.
- **A running saw can't always be held.** Every command fails after 5 seconds if:
  - `socket` has been deleted.
  - hundreds of silent callers are connected to it.
  - the folder was given as a relative path that begins with `@`, or has more than about 90 bytes.
    Give the whole path, which may be longer.
  - a save is stuck in its last step, a rename. Commands that were taken already wait for that too,
    even a `--restart`.
- **A release that failed may have lifted the hold,** if the supervisor was killed while saving it.
  The saw then starts with the next supervisor. Look at the status, and hold it again.
- **A give-up is forgotten when the supervisor is started again.** So a service manager that restarts
  it on exit code 1 starts the failing pump again, and the saw after it.
- **If the supervisor is launched with SIGTERM ignored, its programs inherit that.** A saw that's a
  shell script then runs through its whole grace period, and is killed.
- **`processes.json` can't be a link to a file outside the folder.** The supervisor exits with 2.
- **Where it can't tell a neighbor from a stray, it kills both,** and logs `killing process 1234,
  which may not be one that it started`. A neighbor is a program, such as an operator's panel, that a
  script launched before it became the supervisor by `exec`. One that goes into the background is
  safe once the supervisor has looked, which it does ten times a second. But it's killed if it goes
  there:
  - just as a tracker is killed, or while what that left is dying.
  - just as a tracker ends, having killed helpers that outlived their program by half a second.
  - after a warning of a stray, until that stray has died and another process has then exited.

  To rule this out, start the supervisor without `exec`, and not as a container's first process.

## What's proved
The proofs cover the supervisor's parts, one at a time. **That a command's answer is true from end
to end is only tested,** since these jobs lie between the parts:
- Finding the supervisor. A command that finds none takes every process to be down, and doesn't look
  for any that are still running. Noticing that the folder has moved, and locking the new one, are
  part of this.
- Carrying a request to the supervisor, remembering which process the command is waiting for, and
  carrying the answer back.
- Failing a command after 5 seconds, and agreeing with the supervisor on whether it was taken.
- Saving the right holds, so that they outlast the supervisor.

Below, a process has "gone" once the system has reported its exit, and any strays that were found
have died or been warned of.

**The file** (src/plan.stet). The plan that's run has exactly the entries that were decoded from the
file, and no two share a name. What a process "depends on" below is exactly the processes that its
`depends_on` names, and all that those depend on. Nothing can know whether the file itself is right.

**The decisions** (src/supervisor.stet), for any dependencies and timing:
- A process is started only when all that it depends on have sent a heartbeat within their timeouts,
  its last copy and its dependents have gone, its delay is over, and neither it nor anything that it
  depends on is held.
- A heartbeat counts for no longer than its timeout plus 0.25 s, from the earliest that it may have
  been sent. Working out that time, even after a stall, is only tested.
- While a process that has lost a dependency is yet to be told to stop, or one has outlasted its
  grace period and is yet to be killed, the supervisor neither rests nor starts anything. It never
  asks to sleep past a time at which something falls due.
- A process whose program is found to have exited unasked has failed at once, whatever it left, and
  none of its heartbeats counts any longer. If it had been told to stop, that changes nothing.
- A process whose own dependencies are healthy is stopped only for going quiet, a hold, a
  `--restart` or a shutdown, and only after its dependents have gone. None is killed before its
  grace period is over.
- The reason that's chosen for a stop is true. A dependency is blamed only if it failed itself.
- A failed process whose window is full of restarts is never started. Outside a shutdown it's given
  up on, and no other is. One that's free to start is started.
- Only a process's own release ends its hold or its give-up. Leaving aside its save, a release is
  refused exactly when "The commands" says, or when a later hold or release has overtaken it.
- A `manual_start` process is held from the start, and whenever it exits, goes quiet or is told to
  stop. Once it's released, the supervisor doesn't rest until it has started it or held it again.
- A `--restart` that the supervisor has taken is refused, or fails later, exactly when "The
  commands" says. Such a refusal changes nothing. A restart succeeds only once that process has been
  started again, and has then sent a heartbeat.
- A `--restart` stops only that process and its dependents, and only until the new copy starts. No
  dependent starts in that time, and no copy is told to stop twice. Accepting or ending it leaves
  the process's failures and restarts as they were, and its stops don't count as failures.
- Nothing starts during a shutdown, which finishes only once every process is known to have gone.

**The event loop** (src/runner.stet), up to its calls of Stet's library:
- Each start, stop and kill that's chosen is carried out before the loop waits again, and it makes
  no others. A start hands that process's command to /bin/sh. A stop sends SIGTERM to that process's
  group, and a kill sends SIGKILL. No process is started with a grace period of over 60 seconds.
- It asks to sleep only when nothing is due, and for no longer than the decisions allow. That
  this also ends its wait for the children is only tested. It never prints or uses a file itself.
- A heartbeat or an exit counts only for the process that it came from. Each exit that's reported
  is noted, and so is each heartbeat that's recognized, unless its sender has died.
- After each wait, and before any step or request, it runs its check for programs that have exited
  ahead of their helpers, and it notes each that it finds. That this finds them all within about
  0.1 s is only tested.
- It holds, releases or restarts only the process that it's asked to. Between any two requests, it
  looks for a stop or a start that's due.
- It reports a hold done only if the process that it's waiting for has gone, and so have that one's
  dependents. It reports a restart done only if the decisions say that it has succeeded. That it
  reports each restart as soon as it has ended is only tested.
- It asks to catch every signal that Stet can, but for SIGWINCH, SIGCHLD and SIGCONT.
- Any caught signal but Ctrl-Z begins a shutdown, as does word that the folder has moved, and nothing
  else does. The loop doesn't return until that has finished. The exit code is then 1 if a process is
  still given up on, and only then.
- If killing strays is reported to have failed, it logs a warning, and its last line then says that
  something may still be running. Only otherwise does that line say that nothing is.

**Handling a command** (src/desk.stet and src/commands.stet):
- Nothing is held, released or restarted unless the event loop has answered within the time that the
  request says it has left.
- A running supervisor counts a hold as a success only if a save has succeeded and the loop has
  reported it done, with no warning of a stray. Its check that the folder hasn't moved has to pass
  before that save and after it.
- It lets a release take effect only after a save has succeeded. Putting the saved hold back, if the
  release is then refused, is only tested.
- It counts a restart as a success only if the loop has reported it done, and saves nothing for it.
- If no supervisor is found, a restart fails and saves nothing, and a hold succeeds only once the
  folder has been locked and that name saved.
- A supervisor starts with the holds that it read after locking the folder, and only if each of them
  names one of its processes.
- If a caller was asked to show that it may write to the folder, nothing is held, released or
  restarted unless that check passed. Whom to ask, and the check itself, are only tested, with a
  simulated user.
- A running supervisor calls its process `down` or `given up` only if it has gone, and `running`
  only if its heartbeat is recent. The rest of the status is only tested.

The proofs are about what the loop asks for, and not how long the system takes. In particular, it
watches nothing while the system is starting /bin/sh, though it doesn't wait for the program itself.

## What's checked as it runs
- The starting order comes from a library. If it put a process before one that it depends on, the
  supervisor would panic before starting anything.
- If the loop were to start a second copy, or signal a process that it doesn't have, it would panic,
  which kills all its processes.
- It starts nothing until /proc/self/status shows that SIGTTIN and SIGTTOU are ignored.

## What's only tested
That a good file is accepted and how its JSON is read, recognizing heartbeats, what the shell does
with a command, finding and killing strays, telling them from neighbors, the locks, the socket, the
log's other lines and the writing of all of them are only tested. So are the four jobs at the top of
"What's proved", and what Stet's library and the system do: reporting exits, delivering signals,
leaving a process's helpers alone for its grace period, ending them, and waking on time.
- src/main.tests runs the three-process shop in simulated time, and checks its log and its locks. It
  also tries a stray that can't be killed.
- src/shops.tests generates shops of up to five processes, with their own dependencies, times,
  crashes, hangs and slow stops. Stand-ins record what they're sent, and src/shift.tests checks that
  each start, SIGTERM and SIGKILL came when it was due, and that the log's reasons are true.
  It also holds the supervisor up, and checks that no start rests on an old heartbeat.
- src/crashes.tests generates crashes whose helpers are slow to die, among releases of the saw.
  src/neighbors.tests generates neighbors among crashes and commands. src/swaps.tests generates swaps
  of the folder, among commands and other supervisors.
- src/commands.tests gives commands with no supervisor, two at once, and on a disk that fails or
  loses power. src/operator.tests gives them to a running one, and stalls it after each message.
  src/crowd.tests generates several operators at once, with failures and restarts of the supervisor,
  and checks that nothing runs under a hold, that each manual start had its own release, that each
  `--restart` that succeeded had its own new copy and stopped nothing twice, and that the saw goes
  first.
- test/commands.py tries the commands on real processes, with callers that are silent or flood it,
  a save that's stuck, and supervisors that start and exit among busy commands. It needs strace.
- test/late.py stalls the supervisor before a request, just after its command has connected, and
  just as it's taken. It needs strace.
- test/run.py uses real stand-ins that hang, crash, ignore SIGTERM, flood their output and leave
  helpers behind. It also tries a log that nobody reads, the signals that suspend a program, and
  running in the background of a terminal.
- test/signals.py sends each signal that begins a shutdown, and each that's harmless. The
  list of those that kill the supervisor outright was only tried by hand.
- test/stalls.py tries programs that are slow to load, and a log on a stuck disk. It needs strace.
- test/leftovers.py tries output that another process holds open, a helper that won't die and a panel
  in the background, and kills the `stet-exec` that tracks a process. It needs strace and ptrace.
- test/swaps.py replaces the folder, its link and its files, and stalls its disk. It needs strace.
- slow/grace.py times grace periods of up to 60 seconds, for saws that a script runs with and
  without `exec`. It takes a minute, so it's run by hand.
