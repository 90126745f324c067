# Notes

## Open questions about the spec
None.

## Rules that must always hold
1. The saw is never started unless coolant and dust monitoring are both sending heartbeats.
2. When either of them exits or goes quiet, the saw is told to stop at once.
3. The coolant pump and the dust monitor are neither stopped nor restarted until the saw has gone,
   unless something that they depend on themselves has failed.
4. There are never two copies of a process.
5. A process that restarts too often is given up on, its dependents stay down, and the log says why.
6. Shutdown leaves nothing running. Every process gets the whole grace period that an accepted file
   gives it, and is then killed. README.md gives the limits: a stray that can't be killed, and
   SIGKILL to the supervisor and its trackers together.
7. No signal but SIGSTOP, which can't be refused, suspends the supervisor while its processes run.
8. Each signal that README.md lists for a shutdown stops the saw first, and the coolant pump and the
   dust monitor only once it has gone.
9. The log says when a stray can't be killed, and never says afterward that nothing is running.
10. There's only one supervisor to a folder, even if `lock` is deleted. Across a network share only
    that file's lock keeps a second out, so it's held until the supervisor exits.

## Other rules
- Any exit that wasn't asked for is a failure, even with code 0. So is a program that won't start.
- Each program is started through /bin/sh. The time that it takes to load is part of its
  `startup_timeout`, and one that's missing or can't be run shows as an exit with code 127 or 126.
  The shell may drop environment variables whose names it can't use, such as `saw.speed`.
- Only a start after a process's own failure counts as a restart. The saw's start after a failure of
  the pump doesn't. The count is made when the failed process has gone.
- After a give-up, the processes that don't depend on that one carry on. Only starting the
  supervisor again gives it another try.
- One heartbeat is enough for dependents to start. One that's read after its deadline doesn't count,
  even if the supervisor itself was held up, so a long stall restarts everything.
- The supervisor looks at its children at least ten times a second. After a stall it can't tell when
  a heartbeat was sent, so it dates it no later than 0.25 s after its last look began.
- A failure signals all dependents at once, direct or not, so that none can hold up the saw's stop.
  A shutdown goes in reverse dependency order, so the grace periods along a chain add up.
- Ctrl-Z is refused, with a line in the log.
- SIGTTIN and SIGTTOU are ignored. For that the supervisor runs itself again through /bin/sh as it
  starts, unless /proc/self/status shows that they're ignored already. If it can't, it exits with 2.
  The control programs inherit this, so the terminal doesn't suspend them either: they can write to
  it, and a read from it fails.
- Stopping a process also stops all that it started. If the supervisor is killed, they're all killed
  at once, with no grace period. The control programs have to run as the supervisor's user, or it
  may not be able to kill them.
- Each process has a `stet-exec` above it. Killing that counts as the process's exit, and the
  supervisor kills what it leaves. If that won't die within 0.2 s, the log says so and it carries on.
- Supervision never waits for the log. Unread lines are kept in memory, and get 5 seconds after a
  shutdown. Lines that can't be written, as on a full disk, are lost. If the log's disk is stuck, a
  shutdown stops every process on time, but the supervisor's own exit waits for the disk.
- The supervisor reads processes.json once, as it starts.
