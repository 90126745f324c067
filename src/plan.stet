// Reads processes.json, which says what to run and what depends on what.
import graph
import io
import json { Json }
import time

pub type Name = Text where not it.is_blank(), "can't be blank"
pub type Words = List<Text> where is_command(it), "must begin with a program, and have no NUL"
pub type Timeout = time.Seconds where it > 0s, "must be more than 0"
pub type Delay = time.Seconds where it >= 0s, "can't be negative"
pub type Count = Int where it >= 0, "can't be negative"

// Once a script has exited, Stet kills what it started 60 s after the SIGTERM, whatever we promise.
pub type GracePeriod = Delay where it <= 60s, "can't be more than 60 seconds"

fn is_command(words: [Text]) -> Bool {
  words.size > 0 and not words[0].is_empty() and not words.any(word => word.has(0))
}

// One process, as the file describes it.
pub data Entry {
  name: Name,
  command: Words,
  // This has no default, since a saw whose list was forgotten would run unprotected.
  depends_on: List<Text>,
  startup_timeout: Timeout = 10s,
  heartbeat_timeout: Timeout = 2s,
  grace_period: GracePeriod = 3s,
  restart_delay: Delay = 1s,
  max_restarts: Count = 3,
  restart_window: Timeout = 5m,
  manual_start: Bool = false,
}

pub Entry is Json

data File is Json { processes: List<Entry> }

// A process's position in its Plan.
pub type Id = Size

pub type Plan {
  // These are in starting order.
  pub readonly entries: List<Entry>,
  // For each entry, all that it depends on, whether directly or through others, in starting order.
  pub readonly needs: List<List<Id>>,
}
  where needs.size == entries.size,
    every id in 0..needs.size {
      every needed in needs[id] { needed < id }
    }
  claim has_distinct_names(@entries)
  claim every id in 0..@entries.size { are_needs_right(@entries, @needs, id) }

pub spec fn has_distinct_names(entries: [Entry]) -> Bool {
  every a in 0..entries.size {
    every b in 0..a { entries[a].name != entries[b].name }
  }
}

// Its needs are those that its `depends_on` names, all that those need, and no others.
pub spec fn are_needs_right(entries: [Entry], needs: [List<Id>], id: Int) -> Bool {
  named = entries[id].depends_on
  has_named = every name in named {
    any needed in needs[id] { entries[needed].name == name }
  }

  has_indirect = every needed in needs[id] {
    every deeper in needs[needed] { needs[id].has(deeper) }
  }

  has_no_others = every needed in needs[id] {
    any direct in needs[id] {
      named.has(entries[direct].name) and (direct == needed or needs[direct].has(needed))
    }
  }

  has_named and has_indirect and has_no_others and needs[id].is_sorted()
}

pub type Invalid =
  | malformed(json.Error)
  | empty
  | repeated_name(Text)
  | unknown_dependency(name: Text, dependency: Text)
  | cycle(List<Text>)

pub Invalid is Shown {
  fn text(self) -> Text {
    match self {
      :malformed(e) => "{e}"
      :empty => "it lists no processes"
      :repeated_name(name) => "two processes are named {name}"
      :unknown_dependency(name, dependency) => "{name} depends on {dependency}, which isn't listed"
      :cycle(names) => "the dependencies form a cycle: {names.join(" -> ")} -> {names[0]}"
    }
  }
}

// The reason names the file.
pub data LoadError { reason: Text }

pub fn load(folder: Path) -> Plan {
  source = io.read("{folder}/processes.json") catch e { fail LoadError { reason: e.unquoted() } }
  parse(source) catch e { fail LoadError { reason: "processes.json: {e}" } }
}

pub fn parse(source: [u8]) -> Plan {
  claim if succeeds {
    json.decode_strict<File>(source) returns file
      and has_same_entries(result.entries, file.processes)
  }

  file = json.decode_strict<File>(source) catch e { fail Invalid.malformed(e) }
  arrange(file.processes)
}

// Checks the entries against each other, and puts each one after those that it depends on.
pub fn arrange(listed: [Entry]) -> Plan {
  claim if succeeds { has_same_entries(result.entries, listed) }

  if listed.is_empty() { fail Invalid.empty }
  order = dependency_graph(listed).reverse_toposort() catch graph.Cycle(cycle) {
    fail Invalid.cycle(cycle.nodes.map(node => Text(listed[node].name)))
  }

  entries = order.map(node => listed[node])
  positions = positions_of(entries)
  var needs = List<List<Id>>()
  for id, entry in entries {
    invariant needs.size == id
    invariant every done in 0..id {
      every needed in needs[done] { needed < done }
    }

    invariant every done in 0..id { are_needs_right(entries, needs, done) }

    direct = entry.depends_on.map(name => positions.get(name) else panic("the graph has them all"))
    spec earlier = needs
    needs.push(with_indirect(direct, needs))
    prove every named in direct {
      needs[id].has(named) and entry.depends_on.has(entries[named].name)
    }

    prove are_needs_right(entries, needs, id)
    prove every done in 0..id { are_needs_right(entries, needs, done) } by {
      prove needs[done] == earlier[done]
      prove every needed in needs[done] { needs[needed] == earlier[needed] }
      prove are_needs_right(entries, earlier, done)
    }
  }

  Plan { entries, needs }
}

pub spec fn has_same_entries(a: [Entry], b: [Entry]) -> Bool {
  a.size == b.size and (every entry in a { b.has(entry) }) and every entry in b { a.has(entry) }
}

fn positions_of(entries: [Entry]) -> Map<Text, Id> {
  claim succeeds == has_distinct_names(entries)
  claim if succeeds {
    every name, id in result { id < entries.size and entries[id].name == name }
  }

  var positions = Map<Text, Id>()
  for id, entry in entries {
    invariant every name, done in positions { done < id and entries[done].name == name }
    invariant every done in 0..id { positions.get(entries[done].name) == done }

    if positions.has(entry.name) { fail Invalid.repeated_name(entry.name) }
    positions[entry.name] = id
  }

  positions
}

// Has a node for each entry, and an edge to each entry that it names in `depends_on`.
fn dependency_graph(entries: [Entry]) -> graph.Graph {
  claim if succeeds { result.node_count == entries.size }

  positions = positions_of(entries)
  graph.Graph.of_lists(entries.map(entry => {
    entry.depends_on.map(name => {
      Int(positions.get(name) else fail Invalid.unknown_dependency(entry.name, name))
    })
  }))
}

// Returns the `direct` dependencies and all that they need, given the needs of the earlier entries.
fn with_indirect(direct: [Id], needs: [List<Id>]) -> List<Id> {
  require direct.all(id => id < needs.size)
  claim every id: Id {
    result.has(id) == any named in direct { id == named or needs[named].has(id) }
  }

  claim result.is_sorted()

  var found = Set<Id>()
  for at, named in direct {
    invariant every id: Id {
      found.has(id) == any done in direct[..at] { id == done or needs[done].has(id) }
    }

    found.add(named)
    found.extend(needs[named])
  }

  found.keys().sorted()
}

pub fn Plan.names(self, ids: [Id]) -> Text { ids.map(id => @entries[id].name).join(", ") }
