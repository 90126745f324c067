// Other programs' orphans come to the supervisor at any time, as they do after a script's `exec`.
import exec { Orphan }
import sim
import server/scenarios { start_command, wait }
import ./plan { Entry }
import ./scenes { in_running_shop }
import ./stand_ins { FakeFloor, Floor, Life }

with scenarios, Floor = FakeFloor.new()

fn any_life() -> Life {
  Life {
    beats: List.filled(Sim.below(30), 100ms),
    crashes_after: if Sim.below(2) == 0 { 50ms } else { none },
    stops_after: if Sim.below(2) == 0 { 100ms * Sim.below(9) } else { none },
  }
}

test "whatever becomes of the processes, no neighbor is killed or left a zombie" (_seed: u32) {
  saw = Entry { name: "saw", command: ["saw"], depends_on: ["coolant"], grace_period: 1s }
  entries = [saw, Entry { ..saw, name: "coolant", command: ["coolant"], depends_on: [] }]
  for entry in entries {
    for _ in 0..3 { Floor.add_life(entry.name, any_life()) }
  }

  in_running_shop(entries, supervisor => {
    var living = List<Int>()
    for pid in 7000..7020 {
      wait(10ms * Sim.below(50))
      is_running = Sim.below(3) > 0
      Exec.orphans.push(Orphan { pid, is_running })
      if is_running { living.push(pid) }
      option = ["--hold", "--release", "--restart"][Sim.below(3)]
      _ = start_command("shop {option} {entries[Sim.below(2)].name}")
    }

    wait(1s)
    supervisor.signal(:term)
    expect supervisor.wait_for_exit(1m) is not none
    expect Exec.orphans.map(orphan => orphan.pid) == living
    expect Exec.orphans.all(orphan => orphan.is_running)
    expect supervisor.stdout().ends_with(" shut down: nothing is running\n")
  })
}
