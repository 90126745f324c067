// Keeps SIGTTIN and SIGTTOU from suspending the supervisor, which would leave the saw running with
// nobody watching. A terminal sends them to a background job that uses it, even just to log.
//
// Stet can neither catch nor ignore these two. But a signal that's ignored stays so across an exec,
// so the supervisor has a shell ignore them and then run it again, all in the same process.
import error
import exec
import io
import unix { Process }

const script = `trap "" TTIN TTOU; exec "$@"`

// Returns only if both signals are ignored. Call it before the program holds or starts anything.
pub fn ignore_terminal_signals() {
  // The status has the program's name, which may be cut off in the middle of a character.
  if are_ignored(io.read("/proc/self/status").utf8_lossy()) { return }

  :ok(program) = Process.program_path() else fail error.other("its own file can't be found")
  words: List<Text> = ["-c", script, "sh", program] + Env.args().map(word => "{word}")
  reason = exec.replace(exec.any_program("/bin/sh", words))
  fail error.other("/bin/sh: {reason}")
}

// In a process's status, SigIgn is a hexadecimal mask whose lowest bit is for signal 1.
fn are_ignored(status: Str) -> Bool {
  line = status.lines().first_where(line => line.starts_with("SigIgn:"))
    else fail error.other("/proc/self/status has no SigIgn")

  mask = line.last_bytes(8).parse_digits(16) else fail error.other("SigIgn isn't a number")
  [unix.SignalKind.ttin, :ttou].all(signal => ((mask >> (signal.number - 1)) & 1) == 1)
}
