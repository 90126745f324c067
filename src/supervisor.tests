// A Supervisor with a clock that the test moves, and processes that go by name.
type Bench { supervisor: Supervisor, now: MonotonicTime }

fn Bench.new(processes: [(Str, List<Text>)], manual: Str = "") -> Bench {
  entries = processes.map(((name, depends_on)) => {
    Entry { name, command: ["run"], depends_on, manual_start: name == manual }
  })

  arranged = plan.arrange(entries) catch e { panic("{e}") }
  now = Clock.monotonic()
  Bench { supervisor: Supervisor.new(arranged, Set(), now), now }
}

fn Bench.id(self, name: Str) -> Id {
  @supervisor.plan.entries.find_where(entry => entry.name == name) else panic("no such process")
}

fn Bench.beat(edit self, names: Str) {
  for name in names.words() { @supervisor.note_heartbeat(@id(name), @now, @now) }
}

fn Bench.exit(edit self, names: Str) {
  for name in names.words() { @supervisor.note_exit(@id(name), :nothing, @now) }
}

fn Bench.hold(edit self, name: Str) { @supervisor.hold(@id(name)) }

fn Bench.begin_release(edit self, name: Str, number: Int = 0) -> Refusal? {
  @supervisor.begin_release(@id(name), number, @now)
}

fn Bench.finish_release(edit self, name: Str, number: Int = 0) -> Refusal? {
  @supervisor.finish_release(@id(name), number, @now)
}

fn Bench.release(edit self, name: Str) -> Refusal? {
  @begin_release(name) else @finish_release(name)
}

// Lets some time pass, and then takes all the steps that are due.
fn Bench.steps(edit self, after: Duration = 0s) -> Text {
  @now += after
  var steps = List<Text>()
  while @supervisor.next_step(@now) is some(step) {
    verb = if step.action is :stop(_) { "stop" } else { "{step.action}" }
    steps.push("{verb} {@supervisor.plan.entries[step.id].name}")
  }

  steps.join(", ")
}

// Starts every process, and has each send a heartbeat.
fn Bench.start_all(edit self) {
  while @supervisor.next_step(@now) is some(step) {
    @supervisor.note_heartbeat(step.id, @now, @now)
  }
}

fn shop() -> Bench {
  Bench([("coolant", []), ("dust", []), ("saw", ["coolant", "dust"])])
}

fn running_shop() -> Bench {
  var bench = shop()
  bench.start_all()
  bench
}

test "the saw waits for heartbeats from both" {
  var bench = shop()
  expect bench.steps() == "start coolant, start dust"
  bench.beat("coolant")
  expect bench.steps(after: 1s) == ""
  bench.beat("dust")
  expect bench.steps() == "start saw"
}

test "an old heartbeat doesn't start the saw, and nor does a late one" {
  var bench = shop()
  _ = bench.steps()
  bench.beat("coolant")
  bench.now += 2s
  bench.beat("coolant dust")
  expect bench.steps() == "declare_quiet coolant, stop coolant"
}

test "an exit stops the saw, and both come back in order" {
  var bench = running_shop()
  bench.exit("coolant")
  expect bench.steps() == "stop saw"
  bench.exit("saw")
  expect bench.steps(after: 999ms) == ""
  expect bench.steps(after: 1ms) == "start coolant"
  bench.beat("coolant")
  expect bench.steps() == "start saw"
}

test "a program's exit stops the saw, and it isn't started again until its helpers have gone" {
  var bench = running_shop()
  bench.supervisor.note_exit(bench.id("coolant"), :helpers, bench.now)
  bench.beat("coolant")  // This one is a helper's.
  expect bench.steps() == "stop saw"
  bench.exit("saw")
  expect bench.steps(after: 1s) == ""
  bench.exit("coolant")
  bench.beat("dust")
  expect bench.steps(after: 1s) == "start coolant"
}

test "a quiet process is stopped only after the saw has gone" {
  var bench = running_shop()
  bench.now += 1s
  bench.beat("dust saw")
  expect bench.steps(after: 999ms) == ""
  expect bench.steps(after: 1ms) == "declare_quiet coolant, stop saw"
  bench.beat("coolant")  // It's too late to be forgiven.
  bench.exit("saw")
  expect bench.steps() == "stop coolant"
}

test "a saw that ignores the stop is killed, and holds up the restart until it has gone" {
  var bench = Bench([("coolant", []), ("saw", ["coolant"])])
  bench.start_all()
  bench.exit("coolant")
  expect bench.steps() == "stop saw"
  bench.beat("saw")
  expect bench.steps(after: 2999ms) == ""
  expect bench.steps(after: 1ms) == "kill saw"
  expect bench.steps(after: 1h) == ""
  bench.exit("saw")
  expect bench.steps() == "start coolant"
}

test "a process that never sends a heartbeat is stopped" {
  var bench = Bench([("coolant", []), ("saw", ["coolant"])])
  expect bench.steps() == "start coolant"
  expect bench.supervisor.wake_time(bench.now) == bench.now + 10s
  expect bench.steps(after: 10s) == "declare_quiet coolant, stop coolant"
}

test "the saw's own failure leaves the others alone" {
  var bench = running_shop()
  bench.exit("saw")
  expect bench.steps() == "" and bench.steps(after: 1s) == "start saw"
}

test "a failure stops the whole chain at once, so that a slow feeder can't hold up the saw" {
  var bench = Bench([("coolant", []), ("saw", ["coolant"]), ("feeder", ["saw"])])
  bench.start_all()
  bench.exit("coolant")
  expect bench.steps() == "stop feeder, stop saw"
  bench.exit("saw")
  expect bench.steps(after: 1s) == ""
  bench.exit("feeder")
  expect bench.steps() == "start coolant"
}

test "a stop blames the process that failed, and not one that was stopped because of it" {
  var bench = Bench([("saw", ["coolant"]), ("coolant", ["water"]), ("water", [])])
  bench.start_all()
  bench.exit("water")
  for name in ["saw", "coolant"] {
    expect bench.supervisor.next_step(bench.now)
      == Step { id: bench.id(name), action: :stop(:lost_dependency(bench.id("water"))) }
  }
}

test "shutdown goes in reverse order, and restarts nothing" {
  var bench = running_shop()
  bench.supervisor.shut_down()
  expect bench.steps() == "stop saw"
  bench.exit("saw")
  expect bench.steps() == "stop dust, stop coolant"
  bench.exit("dust")
  expect bench.steps(after: 3s) == "kill coolant" and not bench.supervisor.is_finished()
  bench.exit("coolant")
  expect bench.steps(after: 1h) == "" and bench.supervisor.is_finished()
}

test "a failure during shutdown still stops the saw at once" {
  var bench = Bench([("coolant", []), ("saw", ["coolant"]), ("feeder", ["saw"])])
  bench.start_all()
  bench.supervisor.shut_down()
  expect bench.steps() == "stop feeder"
  bench.exit("coolant")
  expect bench.steps() == "stop saw"
}

test "a fourth failure within the window is the last, and the saw stays down" {
  var bench = Bench([("coolant", []), ("saw", ["coolant"])])
  _ = bench.steps()
  for _ in 0..3 {
    bench.exit("coolant")
    expect bench.steps(after: 1s) == "start coolant"
  }

  bench.exit("coolant")
  expect bench.steps() == "give_up coolant"
  bench.beat("coolant")
  expect bench.steps(after: 24h) == ""
}

test "a restart stops counting when it's as old as the window" {
  (age, expected) = each((5m - 1ms, "give_up coolant"), (5m, ""))
  var bench = Bench([("coolant", [])])
  _ = bench.steps()
  first_restart = bench.now + 1s
  for _ in 0..3 {
    bench.exit("coolant")
    _ = bench.steps(after: 1s)
  }

  bench.now = first_restart + age
  bench.exit("coolant")
  expect bench.steps() == expected
}

test "going quiet counts as a failure" {
  var bench = Bench([("coolant", [])])
  for _ in 0..4 {
    expect bench.steps(after: 1s) == "start coolant"
    expect bench.steps(after: 10s) == "declare_quiet coolant, stop coolant"
    bench.exit("coolant")
  }

  expect bench.steps() == "give_up coolant"
}

test "being stopped for a dependency doesn't use up the saw's restarts" {
  var bench = running_shop()
  for name in ["coolant", "dust", "coolant", "dust", "coolant", "dust"] {
    bench.exit(name)
    expect bench.steps() == "stop saw"
    bench.exit("saw")
    expect bench.steps(after: 1s) == "start {name}"
    bench.beat("coolant dust")
    expect bench.steps() == "start saw"
  }
}

fn running_shop_with_feed() -> Bench {
  var bench =
    Bench([("coolant", []), ("dust", []), ("saw", ["coolant", "dust"]), ("feed", ["saw"])])
  bench.start_all()
  bench
}

test "a hold stops the dependents one after another, and then the process, which isn't a failure" {
  var bench = running_shop_with_feed()
  bench.hold("coolant")
  for name in ["feed", "saw", "coolant"] {
    expect bench.supervisor.next_step(bench.now)
      == Step { id: bench.id(name), action: :stop(:held(bench.id("coolant"))) }
    expect bench.steps() == "" and not bench.supervisor.is_held_down(bench.id("coolant"))
    bench.exit(name)
  }

  expect bench.supervisor.is_held_down(bench.id("coolant")) and bench.steps(after: 1s) == ""
  expect not bench.supervisor.states.any(state => state.has_failed)
}

test "a failure during a hold still stops the saw at once" {
  var bench = running_shop_with_feed()
  bench.hold("coolant")
  expect bench.steps() == "stop feed"
  bench.exit("dust")
  expect bench.steps() == "stop saw"
}

test "nothing starts on a held process that has yet to be stopped" {
  var bench = Bench([("coolant", []), ("saw", ["coolant"]), ("polisher", ["coolant"])])
  bench.start_all()
  bench.exit("saw")
  bench.hold("coolant")
  expect bench.steps(after: 1s) == "stop polisher"
}

test "a release is refused until all have gone, and then they start by the usual rules" {
  var bench = running_shop()
  expect bench.release("coolant") == :not_held
  bench.hold("coolant")
  for name in ["saw", "coolant"] {
    expect bench.steps() == "stop {name}"
    expect bench.release("coolant") == :yet_to_go(bench.id(name))
    bench.exit(name)
  }

  expect bench.release("saw") == :not_held and bench.release("coolant") is none
  expect bench.steps(after: 999ms) == "" and bench.steps(after: 1ms) == "start coolant"
  bench.beat("coolant")
  expect bench.steps() == "start saw"
}

test "a release leaves a dependent's own hold alone" {
  var bench = Bench([("coolant", []), ("saw", ["coolant"])])
  for name in ["coolant", "saw"] { bench.hold(name) }
  expect bench.release("coolant") is none and bench.steps() == "start coolant"
  bench.beat("coolant")
  expect bench.steps() == ""
}

test "a release ends a give-up and forgets the restarts, but not the delay" {
  var bench = Bench([("coolant", [])])
  for _ in 0..2 {
    for _ in 0..4 {
      expect bench.steps(after: 1s) == "start coolant"
      bench.exit("coolant")
    }

    expect bench.steps() == "give_up coolant" and bench.release("coolant") is none
    expect bench.steps() == "" and not bench.supervisor.has_given_up()
  }
}

test "a release that's being saved gives way to a hold, a later release or a shutdown" {
  var bench = Bench([("saw", [])])
  bench.hold("saw")
  expect bench.begin_release("saw", 1) is none and bench.steps() == ""
  bench.hold("saw")
  expect bench.finish_release("saw", 1) == :overtaken
  expect bench.begin_release("saw", 2) is none and bench.finish_release("saw", 1) == :overtaken
  bench.supervisor.shut_down()
  expect bench.finish_release("saw", 2) == :shutting_down and bench.release("saw") == :shutting_down
  expect bench.supervisor.is_held_down(bench.id("saw"))
}

// Coolant and dust are running, and the saw is waiting for its release.
fn manual_shop() -> Bench {
  var bench = Bench([("coolant", []), ("dust", []), ("saw", ["coolant", "dust"])], manual: "saw")
  bench.start_all()
  bench
}

fn Bench.is_held(self, name: Str) -> Bool { @supervisor.states[@id(name)].is_held }

test "a manual saw starts once for each release, however it ends" {
  ending = each("exit", "quiet", "coolant")
  var bench = manual_shop()
  expect bench.steps() == "" and bench.release("saw") is none and bench.steps() == "start saw"
  bench.beat("saw")
  bench.now += 1s
  bench.beat("coolant dust")
  match ending {
    "exit" => bench.exit("saw")
    "quiet" => expect bench.steps(after: 1s) == "declare_quiet saw, stop saw"
    else => {
      bench.exit("coolant")
      expect bench.steps() == "stop saw"
    }
  }

  expect bench.is_held("saw")
  bench.beat("coolant dust")
  if ending != "exit" { bench.exit("saw") }
  bench.now += 1s
  bench.start_all()
  expect bench.steps() == "" and bench.supervisor.is_held_down(bench.id("saw"))
  expect bench.release("saw") is none and bench.steps() == "start saw"
}

test "a manual saw's release is refused for whatever would delay its start" {
  var bench = manual_shop()
  expect bench.release("saw") is none and bench.steps() == "start saw"
  bench.exit("saw")
  bench.now += 400ms
  expect bench.release("saw") == :delayed(600ms)
  bench.hold("dust")
  expect bench.release("saw") == :held(bench.id("dust"))
  bench.now += 1600ms  // Their heartbeats have run out, though no step has said so yet.
  expect bench.release("saw") == :needs_not_running([bench.id("coolant"), bench.id("dust")])
}

test "a manual saw whose chance passes is held again, even if the chance comes back" {
  is_finished = each(true, false)
  var bench = manual_shop()
  expect bench.begin_release("saw") is none
  if is_finished { expect bench.finish_release("saw") is none }
  bench.exit("coolant")
  expect bench.steps() == "hold_again saw" and bench.steps(after: 1s) == "start coolant"
  bench.beat("coolant")
  expect bench.finish_release("saw") == :overtaken and bench.steps() == ""
}

test "a manual saw is held again if a shutdown comes between its release and its start" {
  var bench = manual_shop()
  expect bench.release("saw") is none
  bench.supervisor.shut_down()
  expect bench.steps() == "hold_again saw, stop dust, stop coolant"
}

fn Bench.restart(edit self, name: Str) -> Refusal? { @supervisor.begin_restart(@id(name), @now) }

test "a restart stops the dependents one after another, and then the process, and starts it again" {
  var bench = running_shop_with_feed()
  expect bench.restart("coolant") is none
  for name in ["feed", "saw", "coolant"] {
    expect bench.supervisor.next_step(bench.now)
      == Step { id: bench.id(name), action: :stop(:restarting(bench.id("coolant"))) }
    expect bench.steps() == ""
    bench.exit(name)
  }

  expect bench.steps(after: 999ms) == "" and bench.steps(after: 1ms) == "start coolant"
  bench.beat("coolant")
  expect bench.steps() == "start saw"
  expect bench.supervisor.states.all(state => state.restarts.is_empty())
}

test "a dependent that has gone doesn't come back while a slower one holds up the restart" {
  var bench = Bench([("coolant", []), ("saw", ["coolant"]), ("polisher", ["coolant"])])
  bench.start_all()
  expect bench.restart("coolant") is none and bench.steps() == "stop polisher, stop saw"
  bench.exit("saw")
  expect bench.steps(after: 1s) == ""
}

test "a restart replaces a copy that's still starting" {
  var bench = Bench([("coolant", [])])
  _ = bench.steps()
  expect bench.restart("coolant") is none and bench.steps() == "stop coolant"
}

test "a restart only starts a process that has failed, whose failure counts once" {
  var bench = Bench([("coolant", [])])
  bench.start_all()
  bench.exit("coolant")
  bench.now += 400ms
  expect bench.restart("coolant") is none
  expect bench.steps(after: 599ms) == "" and bench.steps(after: 1ms) == "start coolant"
  expect bench.supervisor.states[0].restarts == [bench.now]
}

test "a restart that can't succeed is refused, and changes nothing" {
  var bench = running_shop()
  (coolant, saw) = (bench.id("coolant"), bench.id("saw"))
  refusal: Refusal = each(
    :under_way,
    :shutting_down,
    :manual_start,
    :held(each(coolant, saw)),
    :need_restarting(coolant),
    :needs_not_running([coolant]),
  )

  match refusal {
    :under_way => expect bench.restart("saw") is none
    :shutting_down => bench.supervisor.shut_down()
    :manual_start => {
      bench = manual_shop()
      expect bench.release("saw") is none and bench.steps() == "start saw"
    }
    :held(id) => bench.supervisor.hold(id)
    :need_restarting(_) => expect bench.restart("coolant") is none
    else => bench.exit("coolant")
  }

  before = copy bench.supervisor
  expect bench.restart("saw") == refusal and bench.supervisor == before
}

test "a restart is no way round a give-up, even once the window has passed" {
  var bench = Bench([("coolant", [])])
  for _ in 0..3 {
    _ = bench.steps(after: 1s)
    bench.exit("coolant")
  }

  _ = bench.steps(after: 1s)
  expect bench.steps(after: 10s) == "declare_quiet coolant, stop coolant"
  expect bench.restart("coolant") == :out_of_restarts
  bench.exit("coolant")
  expect bench.steps() == "give_up coolant" and bench.steps(after: 1h) == ""
  expect bench.restart("coolant") == :out_of_restarts
}

test "a manual saw can't be released onto a pump that's being restarted" {
  var bench = manual_shop()
  expect bench.begin_release("saw") is none and bench.restart("coolant") is none
  expect bench.finish_release("saw") == :need_restarting(bench.id("coolant"))
  expect bench.steps() == "hold_again saw, stop coolant"
}

fn Bench.end_restart(edit self, name: Str) -> RestartEnding? {
  @supervisor.end_restart(@id(name), @now)
}

test "only the new copy's heartbeat ends a restart, even if the old one fails in its turn" {
  does_old_copy_fail = each(true, false)
  var bench = Bench([("coolant", []), ("saw", ["coolant"])])
  bench.start_all()
  expect bench.restart("coolant") is none and bench.steps() == "stop saw"
  bench.beat("coolant")
  expect bench.end_restart("coolant") is none
  bench.exit("saw")
  if not does_old_copy_fail { expect bench.steps() == "stop coolant" }
  bench.exit("coolant")
  expect bench.end_restart("coolant") is none and bench.steps(after: 1s) == "start coolant"
  expect bench.end_restart("coolant") is none and bench.restart("coolant") == :under_way
  bench.beat("coolant")
  expect bench.end_restart("coolant") == :restarted and bench.restart("coolant") is none
  expect bench.supervisor.states[0].restarts.size == Int(does_old_copy_fail)
}

test "a restart fails if the new copy exits or goes quiet before its first heartbeat" {
  var bench = Bench([("coolant", [])])
  expect bench.restart("coolant") is none and bench.steps() == "start coolant"
  if each(true, false) {
    bench.exit("coolant")
  } else {
    bench.now += 10s
    bench.beat("coolant")  // It's too late.
    expect bench.steps() == "declare_quiet coolant, stop coolant"
  }

  expect bench.end_restart("coolant") == :failed(:new_copy_failed)
}

test "a restart fails as soon as something gets in its way" {
  var bench = running_shop()
  (coolant, saw) = (bench.id("coolant"), bench.id("saw"))
  refusal: Refusal = each(
    :shutting_down,
    :held(each(coolant, saw)),
    :need_restarting(coolant),
    :needs_not_running([coolant]),
  )

  expect bench.restart("saw") is none and bench.steps() == "stop saw"
  if each(true, false) {
    bench.exit("saw")
    expect bench.steps(after: 1s) == "start saw"
  }

  match refusal {
    :shutting_down => bench.supervisor.shut_down()
    :held(id) => bench.supervisor.hold(id)
    :need_restarting(_) => expect bench.restart("coolant") is none
    else => bench.exit("coolant")
  }

  expect bench.end_restart("saw") == :failed(refusal)
}
