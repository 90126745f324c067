// What `--status` prints.
import ./plan { Id, Plan }
import ./supervisor { State }

// The processes at one moment.
pub data Snapshot { states: List<State>, time: MonotonicTime, has_warned: Bool = false }

table Standing | text: Str {
  starting     | "starting"
  running      | "running"
  stopping     | "stopping"
  down         | "down"
  given_up     | "given up"
}

fn standing_of(state: State, now: MonotonicTime) -> Standing {
  // Someone may reach into the saw on the word "down".
  claim (result is :down | :given_up) == (state.phase is :down(_) | :given_up(_))
  claim (result is :running) == (state.phase is :healthy(deadline) and now < deadline)

  match state.phase {
    :starting(deadline) if now < deadline => :starting
    :healthy(deadline) if now < deadline => :running
    :starting(_) | :healthy(_) | :quiet | :stopping(_) | :dying => :stopping
    :down(_) => :down
    :given_up(_) => :given_up
  }
}

pub fn lines(plan: Plan, snapshot: Snapshot) -> List<Text> {
  standings = snapshot.states.map(state => standing_of(state, snapshot.time))
  var all = List<Text>()
  for id, entry in plan.entries {
    var line = "{entry.name}: {standings[id].text}"
    if snapshot.states[id].is_held {
      line.add(", held")
    } else if standings[id] is :down {
      awaited: List<Id> = plan.needs[id].filter(needed => standings[needed] is not :running)
      if not awaited.is_empty() { line.add(", waiting for {plan.names(awaited)}") }
    }

    all.push(line)
  }

  if snapshot.has_warned { all.push("something may still be running") }
  all
}
