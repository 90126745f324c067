# Stone saw supervisor

Runs a stone saw's control programs on Linux, and watches their heartbeats. When one exits or goes
quiet, it stops whatever depends on that one, waits, and restarts them in dependency order. It gives
up on a process that restarts too often, and kills one that ignores a request to stop.

    stet build                  # writes tmp/main. To ship it, `stet release` writes out/
    tmp/main example --check    # checks example/processes.json, and prints the starting order
    tmp/main example            # runs until Ctrl-C, SIGTERM, SIGHUP or SIGQUIT

The example's coolant pump hangs after two seconds. You'll see the saw stopped, both restarted, and
the pump given up on when it hangs again.

The log goes to standard output. The exit code is 0 after a shutdown, 1 if a process had been given
up on, 2 if the supervisor couldn't start, and otherwise 3 if some of the log couldn't be written.

## The file
The argument is a folder that has a `processes.json`, like [this one](example/processes.json). The
processes run in that folder, and the supervisor keeps a file named `lock` there. Each process has
these fields, whose times are in seconds and may have fractions.

| Field | Default | Meaning |
|-|-|-|
| `name` | required | What the log and `depends_on` call it |
| `command` | required | The program and its arguments. There's no shell |
| `depends_on` | required | The processes that have to be sending heartbeats while it runs |
| `startup_timeout` | 10 | How long it may take over its first heartbeat |
| `heartbeat_timeout` | 2 | How long it may take over each later one |
| `grace_period` | 3 | How long it has between SIGTERM and SIGKILL |
| `restart_delay` | 1 | The least time between its exit and its next start |
| `max_restarts` | 3 | If it fails with this many restarts in its window, it's given up on |
| `restart_window` | 300 | How far back restarts are counted |

**The saw's `depends_on` has to list coolant and dust monitoring.** That's all that ties it to them.

## Heartbeats
A control program prints the line `heartbeat` on its standard output, and flushes it. It should do
that from its working loop, and only while it's really doing its job. Other lines there are ignored,
and its standard error is passed through. On SIGTERM it should make its machine safe, and exit.

Killing a program doesn't cut its motor's power, so this is no substitute for a hardware interlock.

## What's proved
These are proved of the code that decides (src/supervisor.stet), for any dependencies and timing:
- A process is started only when all that it depends on have sent a heartbeat within their timeouts,
  its last copy and its dependents have gone, and its delay is over.
- While a process that has lost a dependency is yet to be told to stop, or one has outlasted its
  grace period and is yet to be killed, the supervisor neither rests nor starts anything. It never
  asks to sleep past a deadline.
- A process whose own dependencies are healthy is stopped only for going quiet or for a shutdown,
  and only after its dependents have gone. None is killed before its grace period is over.
- A failed process whose window is full of restarts is never started. Outside a shutdown it's given
  up on, which is for good, and no other is. One that's free to start is started.
- Nothing starts during a shutdown, which finishes only once every process is known to have gone.

The event loop (src/runner.stet) is proved to start only the process that was just chosen, and not
to return before the shutdown has finished.

## What's only tested
Reading the file and working out indirect dependencies, recognizing heartbeats, noticing exits,
sending the signals, waking on time, the log and the lock are only tested. src/main.tests runs the
whole program in simulated time, with generated mixes of crashes and hangs. test/run.py runs it with
real stand-ins that hang, crash, ignore SIGTERM, flood their output and leave helpers behind, and
with a log that nobody reads.
