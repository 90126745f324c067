import exec { FakeExec, Orphan }

with Exec = FakeExec.new()

test "a stray that can't be killed is announced once, and given up on only once" {
  var strays = Strays.adopt(), announced = List<Int>()
  Exec.orphans.push(Orphan { pid: 7, is_running: true })
  deadline = Clock.monotonic() + time_to_die
  for fate in [Fate.dying, :given_up] {
    Exec.signal_adopted.answer_next(:failed(:denied))
    expect strays.kill_all(deadline, pid => announced.push(pid)) == fate
    _ = tasks.sleep(time_to_die)
  }

  expect strays.kill_all(deadline, pid => announced.push(pid)) == :gone and announced == [7]
}

test "an orphan is spared only if it came while there could be no stray" {
  var strays = Strays.adopt()
  for (pid, are_all_tracked) in [(7, true), (8, false)] {
    Exec.orphans.push(Orphan { pid, is_running: true })
    strays.note_neighbors(() => are_all_tracked)
  }

  while strays.kill_all(MonotonicTime.distant_future(), pid => { expect pid == 8 }) is :dying {}
  expect Exec.orphans.map(orphan => orphan.pid) == [7]
}
