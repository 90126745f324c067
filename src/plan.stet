// Reads processes.json, which says what to run and what depends on what.
import graph
import json { Json }
import time

pub type Name = Text where not it.is_blank(), "can't be blank"
pub type Words = List<Text> where is_command(it), "must begin with a program, and have no NUL"
pub type Timeout = time.Seconds where it > 0s, "must be more than 0"
pub type Delay = time.Seconds where it >= 0s, "can't be negative"
pub type Count = Int where it >= 0, "can't be negative"

fn is_command(words: [Text]) -> Bool {
  words.size > 0 and not words[0].is_empty() and not words.any(word => word.has(0))
}

// One process, as the file describes it.
pub data Entry {
  name: Name,
  command: Words,
  // This has no default, since a saw whose list was forgotten would run unprotected.
  depends_on: List<Text>,
  startup_timeout: Timeout = 10s,
  heartbeat_timeout: Timeout = 2s,
  grace_period: Delay = 3s,
  restart_delay: Delay = 1s,
  max_restarts: Count = 3,
  restart_window: Timeout = 5m,
}

pub Entry is Json

data File is Json { processes: List<Entry> }

// A process's position in its Plan.
pub type Id = Size

pub data Plan {
  // These are in starting order.
  entries: List<Entry>,
  // For each entry, all that it depends on, whether directly or through others.
  needs: List<List<Id>>,
}
  where needs.size == entries.size,
    every id in 0..needs.size {
      every needed in needs[id] { needed < id }
    }

pub type Invalid =
  | malformed(json.Error)
  | empty
  | repeated_name(Text)
  | unknown_dependency(name: Text, dependency: Text)
  | cycle(List<Text>)

pub Invalid is Shown {
  fn text(self) -> Text {
    match self {
      :malformed(e) => "{e}"
      :empty => "it lists no processes"
      :repeated_name(name) => "two processes are named {name}"
      :unknown_dependency(name, dependency) => "{name} depends on {dependency}, which isn't listed"
      :cycle(names) => "the dependencies form a cycle: {names.join(" -> ")} -> {names[0]}"
    }
  }
}

pub fn parse(source: [u8]) -> Plan {
  file = json.decode_strict<File>(source) catch e { fail Invalid.malformed(e) }
  arrange(file.processes)
}

// Checks the entries against each other, and puts each one after those that it depends on.
pub fn arrange(listed: [Entry]) -> Plan {
  if listed.is_empty() { fail Invalid.empty }
  order = dependency_graph(listed).reverse_toposort() catch graph.Cycle(cycle) {
    fail Invalid.cycle(cycle.nodes.map(node => Text(listed[node].name)))
  }

  entries = order.map(node => listed[node])
  dependencies = dependency_graph(entries)
  needs = List.filled_by(entries.size, id => {
    // allow(slow-guard): the list that it tests has one item.
    dependencies.reachable([id]).filter(node => node != id).map(node => Id(node)).sorted()
  })

  Plan { entries, needs }
}

// Has a node for each entry, and an edge to each entry that it names in `depends_on`.
fn dependency_graph(entries: [Entry]) -> graph.Graph {
  var positions = Map<Text, Int>()
  for position, entry in entries {
    if positions.has(entry.name) { fail Invalid.repeated_name(entry.name) }
    positions[entry.name] = position
  }

  var dependencies = graph.Graph.new()
  for entry in entries {
    for name in entry.depends_on {
      dependencies.add(positions.get(name) else fail Invalid.unknown_dependency(entry.name, name))
    }

    dependencies.end_node()
  }

  dependencies
}

pub fn Plan.names(self, ids: [Id]) -> Text { ids.map(id => @entries[id].name).join(", ") }
