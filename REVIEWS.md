# Reviews

## 2027-01-06, of a85f306
I ran the built program on real stand-ins. Unless it says otherwise, `shop` has coolant, dust, and a
saw that depends on both, and all three are running.

### Bugs
**1. After the folder is replaced, `--hold saw` succeeds while the saw runs on.**
- Input: run `tmp/main shop`. Swap in a new copy of the folder, as one might to install programs:
  copy its files to `shop.new`, and then `mv shop shop.old; mv shop.new shop`. Give
  `tmp/main shop --status` and `tmp/main shop --hold saw`.
- Right answer: the hold stops the saw, or else it fails. Rule 11 says that nothing runs after its
  hold has succeeded, and someone changes a blade on that word. No document warns against the swap.
- What it did: the status said `no supervisor is running`, with all three `down`. The hold printed
  `saw: held` and exited with 0, and the saw was never signaled. When the pump then failed, the
  supervisor **started the held saw again,** in the new `shop`, so it still uses that folder as its
  own. After a release, a second `tmp/main shop` started too, and two saws ran at once, against
  rules 4 and 10. `--restart coolant` was refused with `no supervisor is running`.

**2. A restart or a release that wasn't taken within 5 seconds can still be carried out later.**
- Input: the supervisor stalls just after a command has connected, before its request is sent. To
  hit that moment every time, run the command under
  `strace -f -o /dev/null -e inject=sendto:delay_enter=500ms:when=1`. Send the supervisor SIGSTOP
  0.3 s in, and SIGCONT 12 s later. Each `heartbeat_timeout` was 60, so the stall failed nothing.
  Without strace, a SIGSTOP 1 to 4 ms after launching the command hit it in 11 tries of 160.
- Right answer: the command fails after 5 s, and nothing changes, then or later. That's rule 14,
  README.md and the ticket, and it's what happens if the stall begins before the command does.
- What it did: `--restart coolant` was still waiting at 12 s. After SIGCONT the log had
  `coolant: restarting`, and the saw and the pump were stopped and started. That happened even when
  the operator had given up and pressed Ctrl-C before the SIGCONT. A `--release coolant` that was
  left waiting also took effect at 12 s, and the saw started. One that was interrupted didn't.

### For the owner to decide
The documents name each of these but the last. I saw each one, and each could hurt.
- **After SIGKILL to the supervisor and its trackers, the commands vouch for a saw that's running.**
  With a saw whose script didn't `exec` it, `--hold saw` printed `saw: held`, and the status had
  `saw: down, held`. You accepted the surviving saw before there were commands to deny it.
- **A release that failed can lift the hold.** I killed the supervisor during the save of
  `--release saw`. The command failed, and the saw started by itself at the supervisor's next start.
- **One stuck save blocks every command.** With the rename of another process's hold stuck for 15 s,
  `--hold saw` failed after 5 s, and the saw ran on. A `--restart dust` that needed 1 s was answered
  after 15, though the ticket says that it waits only for its stops, its delay and its heartbeat.
- **A running saw can't always be held.** `--hold saw` fails after 5 s if `socket` was deleted, if
  600 silent callers are connected, or if the supervisor was given a relative path of 120 bytes.
  Anyone who can get into the folder can be those callers.
- **A give-up is forgotten when the supervisor is started again.** The pump that was given up on
  started, and the saw followed it. A service manager that restarts on exit code 1 would do that.
- **If the supervisor is launched with SIGTERM ignored, its programs inherit that.** A saw that's a
  shell script then ran through its whole grace period, and was killed.

### Tried, and found right
- The ticket's cases A to E. Three restarts at once, and a restart that meets a hold, a failure of
  the dust monitor, a give-up, `manual_start`, or a new copy that stays silent.
- Four operators for a minute, with 399 restarts among holds, releases and crashes. Each
  `restarted` had a new copy that had sent a heartbeat, and no copy got SIGTERM twice.
- Saws behind `timeout`, `setsid` and a pipe, some ignoring SIGTERM. Ctrl-C to the whole group.
- Lines that resemble a heartbeat, or split one. Odd names, huge and tiny times, and a `holds.json`
  that's empty, cut short or misspelled.
- A folder that's reached through a link, or whose name isn't UTF-8. One processor, closed standard
  streams, the supervisor's own file deleted, and a chain of 300, whose root restarted in 1.6 s.

Not tried: a second user, a network share, and a stray that can't be killed.
