// Processes crash and leave helpers that are slow to die, while an operator keeps trying to start
// the saw. It's judged by what the children and the commands saw.
import sim
import unix { Machine, ProcessControl }
import server/scenarios { run_command, wait }
import ./plan { Entry }
import ./scenes { coolant, dust, in_running_shop, messages_after, saw }
import ./shift { slack }
import ./stand_ins { FakeFloor, Floor, Life, Run }

with scenarios, Floor = FakeFloor.new(), Machine = FloorMachine {}

// Lists the processes as the system would: one that has crashed is missing, whatever it left.
data FloorMachine {}

FloorMachine is Machine {
  fn process(self, pid: Int) -> Machine.process {
    if Floor.runs().any(run => run.pid == pid and run.ending is :crashed) {
      ProcessControl.wait_for_exit.answer_next(:exited)
      return :failed(:missing)
    }

    :ok(unix.ProcessInfo { name: "stand-in", parent: 1, memory: none })
  }

  fn memory(self) -> Machine.memory { :failed(:unsupported) }
  fn system(self) -> Machine.system { :failed(:unsupported) }
  fn stay_awake(self, _on: Bool) -> Machine.stay_awake { :failed(:unsupported) }
}

// NOTES.md gives this.
const time_to_notice = 100ms

data Crash { name: Text, moment: Moment, helpers_gone: Moment }

fn any_crashing_life() -> Life {
  Life {
    beats: List.filled(Sim.below(12), 70ms),
    crashes_after: 10ms * (1 + Sim.below(10)),
    helpers_die_after: 100ms * Sim.below(15),
  }
}

fn check_crash(crash: Crash, runs: [Run], statuses: [(Moment, Text)]) {
  next = runs.first_where(run => run.name == crash.name and run.started > crash.moment)
  back = next?.started else Clock.now()
  expect back >= crash.helpers_gone

  for cut in runs.filter(run => run.name == "saw" and run.started < back) {
    expect cut.started < crash.moment + slack
    expect (cut.told_to_stop else cut.last_seen) < crash.moment + time_to_notice + slack
  }

  for (asked, status) in statuses {
    if crash.moment < asked < crash.helpers_gone - slack {
      expect status.contains("{crash.name}: stopping\n")
    }
  }
}

test "an exit counts at once, and once, however long its helpers take to die" (_seed: u32) {
  entries = [Entry { ..saw, manual_start: Sim.below(2) == 0, restart_delay: 0s }]
    + saw.depends_on.map(name => {
      Entry { name, command: [name], depends_on: [], restart_delay: 100ms, max_restarts: 1 }
    })

  lives = saw.depends_on.map(name => (name, List.filled_by(Sim.below(3), _ => any_crashing_life())))
  for (name, drawn) in lives {
    for life in drawn { Floor.add_life(name, life) }
  }

  in_running_shop(entries, supervisor => {
    var statuses = List<(Moment, Text)>()
    for _ in 0..10 {
      wait(10ms * Sim.below(60))
      statuses.push((Clock.now(), run_command("shop --status").stdout))
      _ = run_command("shop --release saw")
    }

    wait(7s)
    for (name, drawn) in lives {
      runs = Floor.runs().filter(run => run.name == name)
      expect runs.size == min(drawn.size + 1, 2)
      expect supervisor.stdout().contains("{name}: given up on") == (drawn.size == 2)
      for at, life in drawn {
        moment = runs[at].last_seen
        crash = Crash { name, moment, helpers_gone: moment + life.helpers_die_after }
        check_crash(crash, Floor.runs(), statuses)
      }
    }
  })
}

test "a manual saw is held as its program exits, and the log says how once its helpers have gone" {
  Floor.add_life("saw", Life { beats: [200ms], crashes_after: 100ms, helpers_die_after: 800ms })
  in_running_shop([Entry { ..saw, manual_start: true }, coolant, dust], supervisor => {
    wait(1s)
    _ = run_command("shop --release saw")
    wait(700ms)
    expect messages_after(supervisor, "saw: sending heartbeats") == ["saw: held"]
    wait(700ms)
    expect messages_after(supervisor, "saw: sending heartbeats")
      == ["saw: held", "saw: exited with code 3"]
  })
}
