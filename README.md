# Stone saw supervisor

A stone saw mustn't cut unless water is cooling its blade and the dust is being monitored. This
program runs the three control programs that do those jobs, and watches them. Each one prints a
**heartbeat**, a short line that shows that it's working.

The supervisor starts the saw only once the coolant pump and the dust monitor are both sending
heartbeats. If either exits or goes quiet, it stops the saw, waits, and starts them again in order.
It gives up on a program that fails too often, and kills one that ignores a request to stop. An
operator can **hold** a program, which keeps it down until it's **released**.

**Killing a program doesn't cut its motor's power, so this is no substitute for a hardware
interlock.** Read "Changing a blade" and "Limits" before you rely on it.

## Trying it
The supervisor runs on Linux, and needs /proc and /bin/sh. The shell and the supervisor's own file
should be on a local disk.

You give it a folder that has a `processes.json`. This is the one in [example/](example), where a
small script stands in for all three programs. The pump's copy hangs after four heartbeats, and may
be restarted once.

```json
{
  "processes": [
    {"name": "coolant", "command": ["./stand-in", "4"], "depends_on": [], "max_restarts": 1},
    {"name": "dust", "command": ["./stand-in"], "depends_on": []},
    {"name": "saw", "command": ["./stand-in"], "depends_on": ["coolant", "dust"], "grace_period": 1}
  ]
}
```

Build the program, and check that file. The check prints the starting order, and starts nothing.

    $ stet build
    $ tmp/main example --check
    coolant
    dust
    saw, after coolant, dust

Now run it, and press Ctrl-C after ten seconds. Your times will differ, and the pump and the dust
monitor may send their first heartbeats in either order.

    $ tmp/main example
    2027-01-07T05:09:02.855Z coolant: starting
    2027-01-07T05:09:02.856Z dust: starting
    2027-01-07T05:09:02.857Z coolant: sending heartbeats
    2027-01-07T05:09:02.858Z dust: sending heartbeats
    2027-01-07T05:09:02.859Z saw: starting
    2027-01-07T05:09:02.861Z saw: sending heartbeats
    2027-01-07T05:09:06.362Z coolant: went quiet: no heartbeat came in time
    2027-01-07T05:09:06.362Z saw: stopping, because it depends on coolant, which failed
    2027-01-07T05:09:06.364Z saw: ended by signal 15
    2027-01-07T05:09:06.364Z coolant: stopping, because it went quiet
    2027-01-07T05:09:06.365Z coolant: ended by signal 15
    2027-01-07T05:09:07.365Z coolant: starting
    2027-01-07T05:09:07.368Z coolant: sending heartbeats
    2027-01-07T05:09:07.368Z saw: starting
    2027-01-07T05:09:07.370Z saw: sending heartbeats
    2027-01-07T05:09:10.874Z coolant: went quiet: no heartbeat came in time
    2027-01-07T05:09:10.874Z saw: stopping, because it depends on coolant, which failed
    2027-01-07T05:09:10.875Z saw: ended by signal 15
    2027-01-07T05:09:10.875Z coolant: stopping, because it went quiet
    2027-01-07T05:09:10.876Z coolant: ended by signal 15
    2027-01-07T05:09:10.876Z coolant: given up on, because it fails too often: its limit on restarts is 1 within 300s
    2027-01-07T05:09:10.876Z saw: staying down, because it depends on coolant, which was given up on
    2027-01-07T05:09:16.851Z shutting down, on signal 2
    2027-01-07T05:09:16.851Z dust: stopping, because the supervisor is shutting down
    2027-01-07T05:09:16.852Z dust: ended by signal 15
    2027-01-07T05:09:16.852Z shut down: nothing is running

When the pump hangs, the saw is stopped first, and then both come back. When it hangs again, the
supervisor gives up on it, and the saw stays down. If you ask from another terminal before you press
Ctrl-C, you'll see that.

    $ tmp/main example --status
    coolant: given up
    dust: running
    saw: down, waiting for coolant

The log goes to standard output. The exit code is 0 after a shutdown, 1 if a process is still given
up on, as it is here, 2 if the supervisor couldn't start, and otherwise 3 if some of the log
couldn't be written. To ship the program, run `stet release`, which writes it to out/.

## How far you can trust it
Some of its rules are **proved**, which means that the compiler has checked them for every file and
every order of events. Given what the supervisor has been told of its programs, these always hold:
- The saw is started only while all that it depends on have sent a recent heartbeat, and never while
  it or one of them is held.
- When one of them exits or goes quiet, the supervisor tells the saw to stop before it rests or
  starts anything.
- A program that has been given up on stays down until it's released.
- A shutdown doesn't finish until every program is known to have ended. One that outlasts its time
  to stop is sent SIGKILL, and not sooner.

The rest is **only tested**, on simulated shops and on real programs that hang, crash and ignore
requests to stop. That includes recognizing a heartbeat, noticing an exit, how quickly the saw
stops, and finding and killing whatever a program leaves behind. It also includes that an answer
such as `saw: held` is true from end to end. Nothing can check that your `processes.json` is right.
The last three sections of this page have the details.

## Words that this page uses
- A **process** is one entry of `processes.json`. Its **dependents** are the processes that depend
  on it, directly or through others.
- A **helper** is anything that a control program starts.
- A **tracker** is a small program, named `stet-exec`, that the supervisor puts above each process.
  It ends the helpers when the control program ends, and then reports the exit.
- A **stray** is a helper, or the control program itself, that runs on because its tracker was
  killed or gave up. The supervisor kills strays, and logs a **warning** if one won't die.
- A process has **gone** once its exit has been reported, and any strays that were found have died
  or been warned of.
- A **neighbor** is a program, such as an operator's panel, that a script launched before it became
  the supervisor by `exec`. It isn't the supervisor's to stop.

## The file
The supervisor reads `processes.json` once, as it starts, and runs the processes in that file's
folder. It and its commands keep `lock`, `socket`, `holds.json` and a few other `holds.*` files
there. Each process has these fields, whose times are in seconds and may have fractions.

| Field | Default | Meaning |
|-|-|-|
| `name` | required | What the log and `depends_on` call it |
| `command` | required | The program and its arguments. No shell syntax is interpreted |
| `depends_on` | required | The processes that have to be sending heartbeats while it runs |
| `startup_timeout` | 10 | How long it may take over its first heartbeat |
| `heartbeat_timeout` | 2 | How long it may take over each later one |
| `grace_period` | 3 | How long it has between SIGTERM and SIGKILL. A file with over 60 is refused |
| `restart_delay` | 1 | The least time between its exit and its next start |
| `max_restarts` | 3 | If it fails with this many restarts in its window, it's given up on |
| `restart_window` | 300 | How far back restarts are counted |
| `manual_start` | false | If true, it starts only on a `--release`, once for each |

**The saw's `depends_on` has to list coolant and dust monitoring.** That's all that ties it to them.

## Heartbeats
A control program prints the line `heartbeat` on its standard output, and flushes it. It should do
that from its working loop, and only while it's really doing its job. Other lines there are ignored,
and its standard error is passed through. On SIGTERM it should make its machine safe, and exit.

## Changing a blade
**A hold doesn't replace locking out the power.** It keeps a program from running, and can't keep a
motor from turning.

**With no supervisor, `held` and `down` don't show that nothing was left running.** The commands
then look only at the files. So if the status begins with `no supervisor is running`, look for the
saw's program yourself.

1. Hold the saw, and wait for the answer. If the command fails, read its reason, and don't go on.

       $ tmp/main shop --hold saw
       saw: held

2. Look at the shop. A last line of `something may still be running` means just that.

       $ tmp/main shop --status
       coolant: running
       dust: running
       saw: down, held

3. Lock out the power, and change the blade. The hold lasts even if the supervisor is restarted.
4. Stand clear, restore the power, and release the saw. **It may start at once.**

       $ tmp/main shop --release saw
       saw: released

To keep the saw from ever starting unasked, as after the pump has failed and come back, give it
`"manual_start": true`. It's then held when the supervisor starts, and again whenever it exits, goes
quiet or is told to stop.

## Restarting one process
Restart a process after you install a new program for it, or when its readings stick.

    $ tmp/main shop --restart coolant
    coolant: restarted

The saw is stopped, and then the pump. The pump is started once its `restart_delay` is over, and the
command returns at its first heartbeat. **The saw then starts by itself,** unless it's held or has
`manual_start`. Interrupting the command doesn't call the restart off. `processes.json` isn't read
again, so put the new program where the old one was.

## Replacing the folder
Files inside the folder can be replaced while the shop runs. But if the path that the supervisor was
given no longer leads to its folder, as when a copy is swapped in or a link is pointed elsewhere, it
logs `shutting down, because its folder was moved or replaced`, and shuts down as usual.

Until its processes have gone, it locks whatever folder is at that path. So a second supervisor
starts nothing, and a command waits for the shutdown, or fails after 5 seconds. It also adds its
holds to that folder's, in case the copy is older than they are.

- **The first 0.1 s after a swap isn't covered, so wait a second before you give a command.** In
  that moment a command finds no supervisor, and may say `held` or `down` of a saw that's running,
  and a second supervisor can start. It lasts longer while the disk is stuck or the supervisor is
  suspended.
- A folder that's put there when no supervisor is running has only its own holds. That includes one
  that comes after this shutdown has finished. Copy `holds.json` last, and check the status.
- A relative path is followed from the folder that the supervisor was started in, wherever that
  goes. So `.` always leads to its folder, and that swap isn't noticed. Give the whole path.

## The commands
Give one of these options after the folder, from another terminal.

| Option | What it does |
|-|-|
| `--status` | Prints each process as `starting`, `running`, `stopping`, `down` or `given up`, and whether it's held or what it's waiting for |
| `--hold NAME` | Stops its dependents and then it, as a shutdown would, and returns once they've gone. This uses no restarts. If it can't be saved, or after a warning of a stray, it takes effect but the command fails |
| `--release NAME` | Lifts its hold and any give-up, and forgets its failures and restarts. It and its dependents then start by the usual rules |
| `--restart NAME` | Stops its dependents and then it, as a shutdown would, starts it again, and returns at the new copy's first heartbeat. One that's already down is only started. This neither uses restarts nor forgets them, and nothing is saved |

A release is refused if the process is neither held nor given up on, if it or a dependent has yet to
go, during a shutdown, or if it can't be saved. A `manual_start` process's is also refused unless it
can start at once.

A restart is refused with no supervisor, during a shutdown, or while another restart of that process
is under way. It's also refused if the process is held, has `manual_start`, or has failed with no
restarts left, or if anything that it depends on is held, being restarted or not running. If a
shutdown, a hold, a failure or another restart brings one of those about later, the command fails
then. So it does if the new copy exits or goes quiet before its first heartbeat, which is a failure
like any other.

A command exits with 0, or else prints its reason on standard error and exits with 2.

With no supervisor, the other commands work on `processes.json` and the saved holds. If `holds.json`
can't be read, a supervisor starts nothing and `--check` fails. Mend that file, which is like
`{"held": ["saw"]}`, or delete it to lift every hold.

The same goes while a saved hold names no process, as after a held saw is renamed. The status then
ends with a line such as `saw: held, but not in processes.json`. Hold the new name, and then release
the old one. A hold goes by name alone, so if you give that name to another process, it holds that.

A running supervisor is reached through the Unix socket `socket`, so only from the same machine. If
it doesn't take a request within 5 seconds, the command fails then, and changes nothing, then or
later. Once it has taken one, the command waits for as long as that needs.

Holding, releasing and restarting need leave to write to the folder. Anyone who can get into it can
ask for the status, and could keep the commands from being served, so close it to users you don't
trust.

## Stopping it
| Signal | What it does |
|-|-|
| SIGTERM, SIGINT, SIGHUP, SIGQUIT, SIGUSR1, SIGUSR2, SIGALRM, SIGXCPU, SIGVTALRM, SIGPROF, SIGIO, SIGPWR, and 34 to 64 | Begins a shutdown, in which the saw stops first and each process gets its grace period. During a shutdown, it changes nothing |
| SIGKILL, SIGILL, SIGTRAP, SIGABRT, SIGBUS, SIGFPE, SIGSEGV, SIGSTKFLT, SIGSYS, 32 and 33 | **Kills the supervisor outright,** and all its processes with no SIGTERM and no line in the log. Stet can't catch these |
| SIGSTOP | Suspends the supervisor, so nothing is watched until SIGCONT |
| Any other, such as SIGWINCH, SIGPIPE or Ctrl-Z | Neither ends nor suspends it |

The log's last line is `shut down: nothing is running`. But if it has warned at any time in the run
that a process may have left something that can't be killed, the line is
`shut down: something may still be running`. The exit code doesn't show this.

**A service manager must send SIGTERM to the supervisor alone, and wait out the grace periods,**
which add up along a chain of dependencies. If it signals every process at once, the pump can end
while the saw is still stopping. With systemd, set `KillMode=mixed` and a `TimeoutStopSec`
that's longer than their sum.

## Limits
"Changing a blade", "Replacing the folder" and "Stopping it" have warnings of their own.

- **If the supervisor and its trackers all get SIGKILL together, what the control
  programs started runs on.** That includes a saw whose script didn't `exec` it, and the commands
  then call it `held` and `down`. Only something outside can prevent this, such as a service manager
  that kills the whole control group.
- **A saw that can't be killed is treated as gone,** once the log has warned of it. The pump may
  then be stopped or restarted, and a second saw started beside it. The warning is forgotten when
  the supervisor exits, so the status then says `down`, and a hold succeeds.
- **A running saw can't always be held.** Every command fails after 5 seconds if:
  - `socket` has been deleted.
  - hundreds of silent callers are connected to it.
  - the folder was given as a relative path that begins with `@`, or has more than about 90 bytes.
    Give the whole path, which may be longer.
  - a save is stuck in its last step, a rename. Commands that were taken already wait for that too,
    even a `--restart`.
- **A release that failed may have lifted the hold,** if the supervisor was killed while saving it.
  The saw then starts with the next supervisor. Look at the status, and hold it again.
- **A give-up is forgotten when the supervisor is started again.** So a service manager that
  restarts it on exit code 1 starts the failing pump again, and the saw after it.
- **If the supervisor is launched with SIGTERM ignored, its programs inherit that.** A saw that's a
  shell script then runs through its whole grace period, and is killed.
- **`processes.json` can't be a link to a file outside the folder.** The supervisor exits with 2.
- **Where it can't tell a neighbor from a stray, it kills both,** and logs `killing process 1234,
  which may not be one that it started`. A neighbor that goes into the background is safe once the
  supervisor has noticed it, and it checks ten times a second. But it's killed if it goes there:
  - just as a tracker is killed, or while what that left is dying.
  - just as a tracker ends, having killed helpers that outlived their program by half a second.
  - after a warning of a stray, until that stray has died and another process has then exited.

  To rule this out, start the supervisor without `exec`, and not as a container's first process.

## What's proved, in detail
The proofs cover the supervisor's parts, one at a time. They're about what it asks the system for,
and not how long the system takes. In particular, it watches nothing while the system is starting
/bin/sh, though it doesn't wait for the program itself. `stet prove --list-claims` prints each
claim.

**The file** (src/plan.stet). The plan that's run has exactly the entries that were decoded from the
file, and no two share a name. What a process depends on is exactly the processes that its
`depends_on` names, and all that those depend on.

**The decisions** (src/supervisor.stet) keep these rules, for any dependencies and timing.
- A process is started only when all that it depends on have sent a heartbeat within their timeouts,
  its last copy and its dependents have gone, its delay is over, and neither it nor anything that it
  depends on is held. One that's free to start is started.
- A heartbeat counts for no longer than its timeout plus 0.25 s, from the earliest that it may have
  been sent. A process that's found to have exited unasked has failed at once, whatever it left, and
  its heartbeats no longer count. If it had been told to stop, its exit isn't a failure.
- The supervisor neither rests nor starts anything while a stop for a lost dependency, or a kill, is
  due. It never asks to sleep past a time at which something falls due.
- A process whose own dependencies are healthy is stopped only for going quiet, a hold, a
  `--restart` or a shutdown, and only after its dependents have gone. None is killed before its
  grace period is over. The reason for a stop is true, and a dependency is blamed only if it failed
  itself.
- A failed process whose window is full of restarts is never started. Outside a shutdown it's given
  up on, and no other is.
- Only a process's own release ends its hold or its give-up. Leaving aside its save, a release is
  refused exactly when "The commands" says, or when a later hold or release has overtaken it.
- A `manual_start` process is held from the start, and whenever it exits, goes quiet or is told to
  stop. Once it's released, the supervisor doesn't rest until it has started it or held it again.
- A `--restart` that's been taken is refused, or fails later, exactly when "The commands" says, and
  a refusal changes nothing. It succeeds only once a new copy has sent a heartbeat. It stops only
  that process and its dependents, no copy twice, and no dependent starts before the new copy. Its
  stops aren't failures, and it leaves the process's failures and restarts as they were.
- Nothing starts during a shutdown, which finishes only once every process is known to have gone.

**The event loop** (src/runner.stet) keeps these, up to its calls of Stet's library.
- It carries out each start, stop and kill that's chosen before it waits again, and makes no others.
  A start hands that process's command to /bin/sh, with a grace period of 60 seconds at most. A stop
  sends SIGTERM to that process's group, and a kill sends SIGKILL.
- It asks to sleep only when nothing is due, and for no longer than the decisions allow. It never
  prints or uses a file itself.
- It notes each exit that's reported, and each heartbeat that's recognized unless its sender has
  died, and only for the process that it came from. After each wait, if a poll is due, it looks for
  programs that have exited ahead of their helpers before it acts, and notes each that it finds.
- It holds, releases or restarts only the process that it's asked to, and between any two requests
  it looks for a stop or a start that's due. It reports a hold done only if that process and its
  dependents have gone, and a restart only if the decisions say that it has succeeded.
- It asks to catch every signal that Stet can, but for SIGWINCH, SIGCHLD and SIGCONT. Any of them
  but Ctrl-Z begins a shutdown, as does word that the folder has moved, and nothing else does. It
  returns only once that has finished. The exit code is then 1 if a process is still given up on,
  and only then.
- If killing strays is reported to have failed, it logs a warning for each process that was waiting
  for them to die, and for no other. Its last line then says that something may still be running,
  and only otherwise that nothing is.

**The commands** (src/desk.stet and src/commands.stet) keep these.
- Nothing is held, released or restarted unless the event loop has answered within the time that the
  request says it has left, and any check that the caller may write to the folder has passed.
- With a supervisor, a hold succeeds only if it was saved, the folder wasn't found to have moved
  before or after that, and the loop has reported it done with no warning of a stray. A release
  takes effect only after a save has succeeded. A restart succeeds only if the loop has reported it
  done, and saves nothing.
- If no supervisor is found, a restart fails and saves nothing, and a hold succeeds only once the
  folder has been locked and that name saved.
- A supervisor starts with the holds that it read after locking the folder, and only if each of them
  names one of its processes.
- A running supervisor calls a process `down` or `given up` only if it has gone, and `running` only
  if its heartbeat is recent.

## What's checked as it runs
- The starting order comes from a library. If it put a process before one that it depends on, the
  supervisor would panic before starting anything.
- If the loop were to start a second copy, or signal a process that it doesn't have, it would panic,
  which kills all its processes.
- It starts nothing until /proc/self/status shows that SIGTTIN and SIGTTOU are ignored.

## What's only tested, in detail
**That a command's answer is true from end to end is only tested,** since these jobs lie between the
proved parts:
- Finding the supervisor, noticing that its folder has moved, and locking the new one. A command
  that finds none takes every process to be down, and doesn't look for any that are still running.
- Carrying a request to the supervisor, remembering which process it's waiting for, and carrying the
  answer back, for a restart as soon as that has ended.
- Failing a command after 5 seconds, and agreeing with the supervisor on whether it was taken.
- Saving the right holds, and putting one back if its release is refused after the save.
- Choosing whom to ask to write to the folder, and that check itself, which has a simulated user.

These jobs are only tested too:
- Reading the file's JSON, accepting a good file, and what the shell does with a command.
- Recognizing a heartbeat, and working out when it may have been sent, even after a stall.
- Finding each exit within about 0.1 s, and ending the loop's wait for its children on time.
- Finding and killing strays, and telling them from neighbors.
- The locks, the socket, the rest of the status, the log's other lines and the writing of all of
  them.
- What Stet's library and the system do: reporting exits, delivering signals, leaving a process's
  helpers alone for its grace period, ending them, and waking on time.

`stet test` runs the .tests files in src/, which are named for what they try. Most run the whole
program in simulated time, and some generate shops, crashes, crowds of operators and swaps of the
folder. With `--scripts` it also runs those in test/, which use real processes, and need strace and
ptrace. slow/grace.py times grace periods of up to 60 seconds, so it's run by hand. The list of
signals that kill the supervisor outright was only tried by hand.
