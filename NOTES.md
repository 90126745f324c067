# Notes
README.md explains the words that are used here, and gives the limits of these rules.

## Rules that must always hold
1. The saw is never started unless coolant and dust monitoring are both sending heartbeats. When
   either exits or goes quiet, the saw is told to stop at once, whatever was left behind. No command
   delays that, even a stuck one.
2. The saw stops first. The coolant pump and the dust monitor are neither stopped nor restarted
   until it has gone, whether that's for going quiet, a command or any signal that begins a
   shutdown. The one exception is when something that they depend on themselves has failed.
3. There are never two copies of a process, or two supervisors to a folder, even if `lock` is
   deleted. Across a network share only that file's lock keeps a second out, so it's held until the
   supervisor exits. No command makes a supervisor's start fail.
4. A process that restarts too often is given up on, its dependents stay down until it's released,
   and the log says why.
5. Shutdown leaves nothing running. Every process gets the whole grace period that an accepted file
   gives it, and is then killed. If a stray can't be killed, the log says so, and never says
   afterward that nothing is running.
6. The supervisor kills only what the control programs started. Where it can't tell, it kills, and
   the log says so.
7. No signal but SIGSTOP, which can't be refused, suspends the supervisor while its processes run.
8. Once a hold has succeeded, neither that process nor any that depends on it runs until it's
   released. That's so even if the supervisor is restarted, the process is renamed or the folder is
   replaced.
9. If its folder is replaced, the supervisor shuts down. Until its processes have gone, no hold at
   that path succeeds, no status is false, and no second supervisor starts.
10. A `manual_start` process starts only straight after its own release, once for each.
11. A `--restart` stops only that process and its dependents, each once at most. It prints
    `NAME: restarted` only once a copy that was started after the request has sent a heartbeat.
12. A request that the supervisor didn't take within 5 seconds fails then, and changes nothing, then
    or later. Nor does a release or a `--restart` that's refused.
13. Only a user who may write to the folder can hold, release or restart, and nothing listens on the
    network. The one exception is a hold by the supervisor's own user: if the folder has been made
    read-only under it, that takes effect, and fails.

## Other rules
### Starting and heartbeats
- Each program is started through /bin/sh. The time that it takes to load is part of its
  `startup_timeout`, and one that's missing or can't be run shows as an exit with code 127 or 126.
  The shell may drop environment variables whose names it can't use, such as `saw.speed`.
- One heartbeat is enough for dependents to start. One that's read after its deadline doesn't count,
  even if the supervisor itself was held up, so a long stall restarts everything.
- The supervisor checks on its processes at least ten times a second. After a stall it can't tell
  when a heartbeat was sent, so it dates it no later than 0.25 s after its last check began.

### Failures
- Any exit that wasn't asked for is a failure, even with code 0. So is a program that won't start.
- A process that exits unasked is `stopping` until its helpers have gone or been warned of, and only
  then does the log say how it ended. If they outlast its grace period, it's killed as usual. So
  with a grace period near 0, the log may have a `killing` line before `exited`.
- If its helpers are slow to die, such an exit is found by polling /proc at one of those checks. Two
  polls are at least 0.1 ms apart for each process in the file. If /proc hides a program, as
  `hidepid` does one that's set-id, its exit is seen only once its helpers have gone.
- A failure signals all dependents at once, direct or not, so that none can hold up the saw's stop.
  A shutdown, a hold or a `--restart` stops them in turn.
- Only a start after a process's own failure counts as a restart, and it counts once even if a
  `--restart` asked for it. The saw's start after a failure of the pump doesn't count. The count is
  made when the failed process has gone.
- A process can still fail while it's waiting for its turn to stop for a hold or a `--restart`. The
  `--restart` carries on, unless that process has no restarts left.
- After a give-up, the processes that don't depend on that one carry on.
- A held process is given up on if it fails with its window full, and is then `given up, held`. For
  a `manual_start` process that takes a `max_restarts` of 0, since a release forgets its restarts.

### Helpers, strays and neighbors
- Stopping a process also stops all that it started. The control programs have to run as the
  supervisor's user, or it may not be able to kill them.
- Killing a process's tracker counts as that process's exit. If the strays won't die within 0.2 s,
  the log warns of them and the supervisor carries on. While its tracker is there, a helper has 1.2
  s to die before that warning.
- The supervisor adopts its neighbors' orphans, and reaps those that end.

### The terminal and the log
- Ctrl-Z is refused with a line in the log.
- SIGTTIN and SIGTTOU are ignored. For that the supervisor runs itself again through /bin/sh as it
  starts, unless /proc/self/status shows that they're ignored already. If it can't, it exits with 2.
  The control programs inherit this, so the terminal doesn't suspend them either: they can write to
  it, and a read from it fails.
- Supervision never waits for the log. Unread lines are kept in memory, and get 5 seconds after a
  shutdown. Lines that can't be written, as on a full disk, are lost. If the log's disk is stuck, a
  shutdown stops every process on time, but the supervisor's own exit waits for the disk.

### The folder
- It also counts as moved if the path is denied to the supervisor, or has become a loop of links. An
  error from the disk doesn't count. Moving it back doesn't call the shutdown off, and a move during
  a shutdown isn't logged.
- After a move, a hold that still reaches the supervisor takes effect but fails, and a release is
  refused. If it can't add its holds to the new folder's, it says so on standard error as it exits.
- The supervisor's exit waits for any save that has begun. Otherwise a stuck disk under the folder
  holds it up by 0.2 s, or by 5 s after a move.

### Holds and releases
- Only holds from `--hold` are saved. Those of `manual_start` come from the file at each start. A
  saved hold whose name isn't in the file is kept until it's released, or the name comes back.
- A hold that couldn't be saved is saved along with the next hold or release that can be.
- A release doesn't skip `restart_delay`. A `manual_start` process can't start at once, and so can't
  be released, until its delay is over, while something that it depends on is being restarted, or
  with no supervisor. The refusal says which.
- A release is also refused if, while it's being saved, a shutdown begins, another hold or release
  of that process comes, or a `manual_start` process loses its chance. It's called off if its
  command ends meanwhile. Interrupting a hold doesn't call it off.
- Every release is saved, even if there was no saved hold to lift, so a full disk refuses them all.
  If one is refused after its save and the disk won't take the hold back, the refusal says so. The
  process stays held, but may not be after a restart.

### `--restart`
- It stops a copy that's still starting, and doesn't signal one that's already stopping. It's under
  way until its command is answered. If it fails, what it stopped comes back by the usual rules.
- It's refused as soon as the process has failed with its window full, even before that has gone and
  been given up on.
- A warning of a stray doesn't make it fail, and nor does a full disk, if it's given by root or the
  supervisor's own user. Theirs is refused if the folder is read-only to them.

### Reaching the supervisor
- A request is taken when the supervisor has read it, checked its user, seen that its event loop is
  running and told the command. If the supervisor is killed after that, the command fails, and its
  change may have been saved.
- A supervisor serves 256 commands at once, and any more wait their turn within their 5 seconds.
- A command has to be of the same version as the running supervisor, or its request may not be
  taken.
- A supervisor that can't make its socket says so on standard error, and supervises without it.
- `lock` and the saved holds are readable by all, whatever the umask, so that the status can be.
- To hold, release or restart through a supervisor, a user other than root or its own makes an empty
  file named `pass-…` in the folder for a moment. If the disk won't take that, the command changes
  nothing.
- To see whether there's a supervisor, a command shares its locks for an instant, and with none, for
  as long as it's saving. A supervisor that's starting waits for it, even if it's suspended, and
  says so after 5 seconds. Commands that save wait for each other in the same way, but silently.
