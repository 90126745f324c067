# Reviews

## 2027-01-06, of a85f306
I ran the built program on real stand-ins. Unless it says otherwise, `shop` has coolant, dust, and a
saw that depends on both, and all three are running.

### Bugs
**1. After the folder is replaced, `--hold saw` succeeds while the saw runs on.**
- Input: run `tmp/main shop`. Swap in a new copy of the folder, as one might to install programs:
  copy its files to `shop.new`, and then `mv shop shop.old; mv shop.new shop`. Give
  `tmp/main shop --status` and `tmp/main shop --hold saw`.
- Right answer: the hold stops the saw, or else it fails. Rule 11 says that nothing runs after its
  hold has succeeded, and someone changes a blade on that word. No document warns against the swap.
- What it did: the status said `no supervisor is running`, with all three `down`. The hold printed
  `saw: held` and exited with 0, and the saw was never signaled. When the pump then failed, the
  supervisor **started the held saw again,** in the new `shop`, so it still uses that folder as its
  own. After a release, a second `tmp/main shop` started too, and two saws ran at once, against
  rules 4 and 10. `--restart coolant` was refused with `no supervisor is running`.

**2. A restart or a release that wasn't taken within 5 seconds can still be carried out later.**
- Input: the supervisor stalls just after a command has connected, before its request is sent. To
  hit that moment every time, run the command under
  `strace -f -o /dev/null -e inject=sendto:delay_enter=500ms:when=1`. Send the supervisor SIGSTOP
  0.3 s in, and SIGCONT 12 s later. Each `heartbeat_timeout` was 60, so the stall failed nothing.
  Without strace, a SIGSTOP 1 to 4 ms after launching the command hit it in 11 tries of 160.
- Right answer: the command fails after 5 s, and nothing changes, then or later. That's rule 14,
  README.md and the ticket, and it's what happens if the stall begins before the command does.
- What it did: `--restart coolant` was still waiting at 12 s. After SIGCONT the log had
  `coolant: restarting`, and the saw and the pump were stopped and started. That happened even when
  the operator had given up and pressed Ctrl-C before the SIGCONT. A `--release coolant` that was
  left waiting also took effect at 12 s, and the saw started. One that was interrupted didn't.

### For the owner to decide
The documents name each of these but the last. I saw each one, and each could hurt.
- **After SIGKILL to the supervisor and its trackers, the commands vouch for a saw that's running.**
  With a saw whose script didn't `exec` it, `--hold saw` printed `saw: held`, and the status had
  `saw: down, held`. You accepted the surviving saw before there were commands to deny it.
- **A release that failed can lift the hold.** I killed the supervisor during the save of
  `--release saw`. The command failed, and the saw started by itself at the supervisor's next start.
- **One stuck save blocks every command.** With the rename of another process's hold stuck for 15 s,
  `--hold saw` failed after 5 s, and the saw ran on. A `--restart dust` that needed 1 s was answered
  after 15, though the ticket says that it waits only for its stops, its delay and its heartbeat.
- **A running saw can't always be held.** `--hold saw` fails after 5 s if `socket` was deleted, if
  600 silent callers are connected, or if the supervisor was given a relative path of 120 bytes.
  Anyone who can get into the folder can be those callers.
- **A give-up is forgotten when the supervisor is started again.** The pump that was given up on
  started, and the saw followed it. A service manager that restarts on exit code 1 would do that.
- **If the supervisor is launched with SIGTERM ignored, its programs inherit that.** A saw that's a
  shell script then ran through its whole grace period, and was killed.

### Tried, and found right
- The ticket's cases A to E. Three restarts at once, and a restart that meets a hold, a failure of
  the dust monitor, a give-up, `manual_start`, or a new copy that stays silent.
- Four operators for a minute, with 399 restarts among holds, releases and crashes. Each
  `restarted` had a new copy that had sent a heartbeat, and no copy got SIGTERM twice.
- Saws behind `timeout`, `setsid` and a pipe, some ignoring SIGTERM. Ctrl-C to the whole group.
- Lines that resemble a heartbeat, or split one. Odd names, huge and tiny times, and a `holds.json`
  that's empty, cut short or misspelled.
- A folder that's reached through a link, or whose name isn't UTF-8. One processor, closed standard
  streams, the supervisor's own file deleted, and a chain of 300, whose root restarted in 1.6 s.

Not tried: a second user, a network share, and a stray that can't be killed.

## 2027-01-06, a second review, of 603cc34
The code is as it was for the review above, so its two bugs stand. I looked where it didn't, with
the built program and the same `shop`. Times have their defaults.

### Bugs
**1. If the pump exits and leaves a helper that's slow to die, the saw runs on, and can be started.**
- Input: the pump's command is `sh -c 'sleep 100 & exec ./pump'`. Keep that helper from dying, as a
  stuck device would. I attached to it by `ptrace(PTRACE_SEIZE, pid, 0, PTRACE_O_TRACEEXIT)`, and
  didn't resume it. Then make the pump exit. For the start, give the saw `manual_start`, and give
  `--release saw` 0.5 s after that exit.
- Right answer: the saw is told to stop at once (rule 2), and the release is refused (rule 1). With
  a helper that dies, the saw had its SIGTERM in 2 ms, and the release was refused. README.md allows
  strays only "about 0.2 s".
- What it did: the saw had its SIGTERM **1.2 s** after the exit, in every try. That's longer than
  the 1 s that the tests allow as prompt. At 0.5 s the status had `coolant: running`, the release
  printed `saw: released`, and **the saw started with no pump.** It was told to stop 0.65 s later.
  Without ptrace, a helper that had 8 GB of memory to free put off the saw's stop by 0.4 s.

**2. It kills a program that's none of its own, and says nothing.**
- Input: start it by `sh -c './start-panel & exec tmp/main shop'`, where `start-panel` is a script
  of `sleep 1; sleep 60 &`. That's any neighbor that gets ready and then goes into the background,
  such as an operator's panel. After 2 s, give `tmp/main shop --restart saw`.
- Right answer: the panel runs on. It isn't in processes.json, and no control program started it.
  The ticket and rule 17 say that a restart stops only that process and its dependents. The panel
  does run on if the supervisor is started without `exec`, and no document warns against `exec`.
- What it did: it printed `saw: restarted`, and the panel was dead. `--hold saw`, a shutdown and a
  crash of the dust monitor each killed it too. strace showed a SIGKILL, with no SIGTERM before it.
  The log had no line about it.

**3. No command reaches a supervisor whose folder was given with a leading `@`.** This one is small.
- Input: name the folder `@shop`, run `tmp/main @shop`, and give `--hold saw`.
- Right answer: `saw: held`, as when the supervisor is given `./@shop` or the whole path. README.md
  limits only the path's length.
- What it did: the supervisor ran, but said that listening on `./@shop/socket` isn't allowed. The
  hold failed after 5 s, and the saw ran on. `tmp/main @shop --status` also fails when the
  supervisor was given the whole path.

### For the owner to decide
I saw each of these. NOTES.md touches on the first two.
- **A saw that can't be killed is treated as gone.** I kept the saw itself from dying, as in bug 1,
  and crashed the pump. The log warned, and then the pump and a second saw were started while the
  first saw's process was still there (rules 3 and 4). After a shutdown the warning was forgotten:
  the status had `saw: down`, and `--hold saw` printed `saw: held`. Should it stay down instead?
- **Renaming a held process lifts its hold, with no warning.** I held `saw`, renamed it `Saw` in
  processes.json, and restarted the supervisor. The saw started at once. Neither `--check`,
  `--status` nor the log mentioned the saved hold that matched nothing.
- **processes.json can't be a link to a file outside the folder,** as to one that's kept under
  version control. It exits with 2, and its advice is to edit package.stet. README.md doesn't say so.

### Tried, and found right
- 75 s of 25,000 crashes and 750,000 requests for the status. Memory stayed near 6 MB, no descriptor
  or zombie built up, and the saw then had its SIGTERM in 4 ms. Twelve programs flooding at once.
- 6,700 stops within milliseconds of the saw's start, with no SIGTERM lost. 400 holds at once, with
  a limit of 1,024 descriptors. A hold straight after SIGKILL to the supervisor, 40 times.
- Signals to its whole group, SIGTERM to its trackers too, a suspended tracker or pump, a terminal
  that hangs up, and a launch with SIGCHLD ignored or signals blocked.
- A pump that closes its output, or kills its own group. A paused terminal or a full pipe for the
  log, along with a stray that can't be killed.
- Repeated keys, nulls, wrong types and trailing text in both JSON files. `lock`, `holds.lock` and
  `holds.json` as links out of the folder, which leave their targets alone. Other odd folder names.

Not tried: a second user, a network share, and running as a container's first process.
