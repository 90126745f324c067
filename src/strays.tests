import exec { FakeExec, Orphan }
import sim

with Exec = FakeExec.new()

test "a stray that can't be killed holds things up only briefly, and only once" {
  sim.set_max_delay(0ms)
  var strays = Strays.adopt()
  Exec.orphans.push(Orphan { pid: 7, is_running: true })

  // It is tried every millisecond.
  for _ in 0..=time_to_die.ms() { Exec.signal_adopted.answer_next(:failed(:denied)) }

  began = Clock.monotonic()
  expect not strays.kill_all(_ => {})
  expect strays.kill_all(_ => {})
  expect Clock.monotonic() - began < 250ms
}
