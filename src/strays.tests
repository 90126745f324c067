import exec { FakeExec, Orphan }

// The orphan that has this id outlives any SIGKILL.
pub const undying_pid = 7777

pub data FakeKiller {}

pub FakeKiller is Killer {
  fn kill(self, pid: Int) {
    if pid != undying_pid { Killer.kill(pid) }
  }
}

with Exec = FakeExec.new(), Killer = FakeKiller {}

test "a stray that can't be killed is announced once, and given up on only once" {
  var strays = Strays.adopt(), announced = List<Int>()
  Exec.orphans.push(Orphan { pid: undying_pid, is_running: true })
  deadline = Clock.monotonic() + time_to_die
  for fate in [Fate.dying, :given_up] {
    expect strays.kill_all(deadline, pid => announced.push(pid)) == fate
    _ = tasks.sleep(time_to_die)
  }

  expect strays.kill_all(deadline, pid => announced.push(pid)) == :gone
    and announced == [undying_pid]
}

test "an orphan is spared only if it came while there could be no stray" {
  var strays = Strays.adopt()
  for (pid, are_all_tracked) in [(7, true), (8, false)] {
    Exec.orphans.push(Orphan { pid, is_running: true })
    strays.note_neighbors(() => are_all_tracked)
  }

  while strays.kill_all(MonotonicTime.distant_future(), pid => { expect pid == 8 }) is :dying {}
  expect Exec.orphans.map(orphan => orphan.pid) == [7]
}
