# Notes

## Open questions about the spec
None.

## Rules that must always hold
1. The saw is never started unless coolant and dust monitoring are both sending heartbeats.
2. When either of them exits or goes quiet, the saw is told to stop at once, and isn't started,
   whatever was left behind.
3. The coolant pump and the dust monitor are neither stopped nor restarted until the saw has gone,
   unless something that they depend on themselves has failed.
4. There are never two copies of a process. README.md gives the limits of this rule and the others.
5. A process that restarts too often is given up on, its dependents stay down until it's released,
   and the log says why.
6. Shutdown leaves nothing running. Every process gets the whole grace period that an accepted file
   gives it, and is then killed. README.md gives the limits: a stray that can't be killed, and
   SIGKILL to the supervisor and its trackers together.
7. No signal but SIGSTOP, which can't be refused, suspends the supervisor while its processes run.
8. Each signal that README.md lists for a shutdown stops the saw first, and the coolant pump and the
   dust monitor only once it has gone.
9. The log says when a stray can't be killed, and never says afterward that nothing is running.
10. There's only one supervisor to a folder, even if `lock` is deleted. Across a network share only
    that file's lock keeps a second out, so it's held until the supervisor exits.
11. Once a hold has succeeded, neither that process nor any that depends on it runs until it's
    released, even if the supervisor is restarted.
12. A `manual_start` process starts only straight after its own release, once for each.
13. No command, even a stuck one, delays the saw's stop, or stops the coolant or dust before the saw
    has gone. None makes a supervisor's start fail.
14. A request that the supervisor didn't take within 5 seconds fails then, and changes nothing, then
    or later. Nor does a release or a `--restart` that's refused.
15. Only a user who may write to the folder can hold, release or restart, and nothing listens on the
    network. The one exception is a hold by the supervisor's own user: if the folder has been made
    read-only under it, that takes effect, and fails.
16. `NAME: restarted` is printed only once a copy that was started after the request has sent a
    heartbeat.
17. A `--restart` stops only that process and its dependents, each once at most.
18. The supervisor kills only what the control programs started. Where it can't tell, it kills,
    and the log says so.
19. Renaming a process doesn't lift its hold: while a saved hold names no process, a supervisor
    starts nothing.
20. Replacing the folder doesn't let a held saw run. The supervisor shuts down, and until its
    processes have gone, no hold at that path succeeds, no status is false, and no second supervisor
    starts. README.md gives the limits.

## Other rules
- Any exit that wasn't asked for is a failure, even with code 0. So is a program that won't start.
- A process that exits unasked is `stopping` until its helpers have gone or been warned of, and only
  then does the log say how it ended. If they're slow to die, the exit is seen at the next look.
  Between two looks there's 0.1 ms for each process in the file, at least. If /proc hides a program,
  as `hidepid` does one that's set-id, its exit is seen only once its helpers have gone.
- Each program is started through /bin/sh. The time that it takes to load is part of its
  `startup_timeout`, and one that's missing or can't be run shows as an exit with code 127 or 126.
  The shell may drop environment variables whose names it can't use, such as `saw.speed`.
- Only a start after a process's own failure counts as a restart. The saw's start after a failure of
  the pump doesn't. The count is made when the failed process has gone.
- After a give-up, the processes that don't depend on that one carry on. Only a release, or
  starting the supervisor again, gives it another try. A give-up isn't saved.
- One heartbeat is enough for dependents to start. One that's read after its deadline doesn't count,
  even if the supervisor itself was held up, so a long stall restarts everything.
- The supervisor looks at its children at least ten times a second. After a stall it can't tell when
  a heartbeat was sent, so it dates it no later than 0.25 s after its last look began.
- A failure signals all dependents at once, direct or not, so that none can hold up the saw's stop.
  A shutdown, a hold or a `--restart` goes in reverse dependency order, so the grace periods along a
  chain add up.
- Ctrl-Z is refused, with a line in the log.
- SIGTTIN and SIGTTOU are ignored. For that the supervisor runs itself again through /bin/sh as it
  starts, unless /proc/self/status shows that they're ignored already. If it can't, it exits with 2.
  The control programs inherit this, so the terminal doesn't suspend them either: they can write to
  it, and a read from it fails.
- Stopping a process also stops all that it started. If the supervisor is killed, they're all killed
  at once, with no grace period. The control programs have to run as the supervisor's user, or it
  may not be able to kill them.
- Each process has a `stet-exec` above it. Killing that counts as the process's exit, and the
  supervisor kills what it leaves. If that won't die within 0.2 s, the log says so and it carries
  on. Otherwise a helper has 1.2 s to die before that warning.
- The supervisor adopts the orphans of whatever was launched before its `exec`. It leaves them
  running, and reaps those that end.
- Supervision never waits for the log. Unread lines are kept in memory, and get 5 seconds after a
  shutdown. Lines that can't be written, as on a full disk, are lost. If the log's disk is stuck, a
  shutdown stops every process on time, but the supervisor's own exit waits for the disk.
- The supervisor reads processes.json once, as it starts.
- Its folder also counts as moved if the path is denied to it, or has become a loop of links. An
  error from the disk doesn't count. Moving it back doesn't call the shutdown off, and a move during
  a shutdown isn't logged.
- After a move, a hold that still reaches the supervisor takes effect but fails, and a release is
  refused. If it can't add its holds to the new folder's, it says so on standard error as it exits.
- A stuck disk under the folder holds up the supervisor's exit by 0.2 s, or by 5 s after a move.
- A process that fails while it's waiting for its turn to stop for a hold or a `--restart` has
  failed as usual. The `--restart` carries on, unless that process has no restarts left.
- A release doesn't skip `restart_delay`. A `manual_start` process's is refused until its delay is
  over, or while something that it depends on is being restarted, and the refusal says so.
- A held process is given up on if it fails with its window full, and is then `given up, held`. For
  a `manual_start` process that takes a `max_restarts` of 0, since a release forgets its restarts.
- Only holds from `--hold` are saved. Those of `manual_start` come from the file at each start. A
  saved hold whose name isn't in the file is kept until it's released, or the name comes back.
- A hold that couldn't be saved is saved along with the next hold or release that can be.
- A request is taken when the supervisor has read it, checked its user, seen that its event loop is
  running and told the command. The command then waits for the stops, the disk and any later stall.
  If the supervisor is killed meanwhile, the command fails, and its change may have been saved.
- A release is also refused if, while it's being saved, a shutdown begins, another hold or release
  of that process comes, or a `manual_start` process loses its chance. It's called off if its
  command ends meanwhile. Interrupting a hold doesn't call it off.
- Every release is saved, even if there was no saved hold to lift, so a full disk refuses them all.
  If one is refused after its save and the disk won't take the hold back, the refusal says so. The
  process stays held, but may not be after a restart.
- A `--restart` never waits for another process to come up. So it's refused, or fails at once, if
  anything that the process depends on isn't running or is being restarted. If it fails, what it
  stopped comes back by the usual rules.
- A `--restart` of a process that has failed with its window full is refused, even before it has
  gone and been given up on.
- A `--restart` of a `manual_start` process leaves it running. Restarting something that it depends
  on leaves it held.
- If a process has failed and is then given `--restart`, that failure still counts as one restart.
- A `--restart` stops a copy that's still starting, and doesn't signal one that's already stopping.
  It's under way until its command is answered. A warning of a stray doesn't make it fail.
- A supervisor's exit waits for any save that has begun. While a save is stuck in its last step, a
  rename, no other command is taken or answered.
- A supervisor serves 256 commands at once, and any more wait their turn within their 5 seconds.
- With no supervisor, a `manual_start` process's release is refused, since it can't start at once.
- Anyone who can read the folder can ask for the status, so `lock` and the saved holds are readable
  by all, whatever the umask.
- To hold, release or restart through a supervisor, a user other than root or its own makes an empty
  file named `pass-…` in the folder for a moment. If the disk won't take that, the command changes
  nothing.
- A `--restart` by root or the supervisor's own user is refused if the folder is read-only to them.
  It works on a full disk.
- A command has to be of the same version as the running supervisor, or its request may not be taken.
- A supervisor that can't make its socket says so on standard error, and supervises without it.
- To see whether there's a supervisor, a command shares its locks for an instant, and with none, for
  as long as it's saving. A supervisor that's starting waits for it, even if it's suspended, and
  says so after 5 seconds. Commands that save wait for each other in the same way, but silently.
