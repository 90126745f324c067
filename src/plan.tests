fn entry(name: Name, depends_on: List<Text> = []) -> Entry {
  Entry { name, command: ["run"], depends_on }
}

// Returns why a file with one process is refused, or "" if it isn't.
fn problem_with(fields: Str) -> Text {
  _ = parse(`{"processes": [{"name": "saw", ` + fields + "}]}") catch e { return "{e}" }
  ""
}

test "a process comes after all that it depends on, directly or not" {
  plan = arrange([
    entry("saw", ["coolant", "dust"]),
    entry("coolant", ["water"]),
    entry("dust"),
    entry("water"),
  ])
  expect plan.entries.map(each_entry => each_entry.name) == ["water", "coolant", "dust", "saw"]
  expect plan.needs == [[], [0], [], [0, 1, 2]]
}

test "times are in seconds, and have defaults" {
  plan = parse(
    `{"processes": [{"name": "a", "command": ["run"], "depends_on": [], "grace_period": 0.25}]}`
  )
  expect plan.entries == [Entry { ..entry("a"), grace_period: 250ms }]
}

test "entries that don't fit together are refused" {
  expect arrange([]) fails :empty
  expect arrange([entry("a"), entry("a")]) fails :repeated_name("a")
  expect arrange([entry("saw", ["coolnt"])]) fails :unknown_dependency("saw", "coolnt")
  expect arrange([entry("a", ["a"])]) fails :cycle(["a"])
  expect arrange([entry("a", ["b"]), entry("b", ["a"])]) fails :cycle(["a", "b"])
}

test "a missing, misspelled, repeated or senseless field is refused" {
  good = `"command": ["run"], "depends_on": []`
  expect problem_with(good) == ""
  expect problem_with(`"command": ["run"]`).contains("depends_on")
  expect problem_with(`"command": ["run"], "depends_on": null`).contains("depends_on")
  expect problem_with(`"command": [], "depends_on": []`).contains("must begin with a program")
  expect problem_with(`"command": ["a\u0000"], "depends_on": []`).contains("have no NUL")
  expect problem_with(good + `, "depends_on": []`).contains("depends_on")
  expect problem_with(good + `, "grace": 1`).contains("grace")
  expect problem_with(good + `, "heartbeat_timeout": 0`).contains("must be more than 0")
  expect problem_with(good + `, "grace_period": -1`).contains("can't be negative")
  expect problem_with(good + `, "max_restarts": -1`).contains("max_restarts")
}

type Node = a | b | c | d | e

// Works out every (dependent, dependency) pair the slow way.
fn all_pairs(edges: [(Node, Node)]) -> Set<(Node, Node)> {
  var pairs = Set.of(edges)
  for middle in Node.all {
    for from in Node.all {
      for to in Node.all {
        if pairs.has((from, middle)) and pairs.has((middle, to)) { pairs.add((from, to)) }
      }
    }
  }

  pairs
}

test "any graph is refused for a cycle, or keeps exactly its dependencies" (edges: [(Node, Node)]) {
  listed = Node.all.map(node => {
    entry(node.name, edges.filter(edge => edge.0 == node).map(edge => Text(edge.1.name)))
  })

  expected = all_pairs(edges)
  if Node.all.any(node => expected.has((node, node))) {
    expect arrange(listed) fails :cycle(_)
    return
  }

  plan = arrange(listed)
  nodes = plan.entries.filter_map(each_entry => Node.from_name(each_entry.name))
  var found = Set<(Node, Node)>()
  for id, needs in plan.needs {
    for needed in needs { found.add((nodes[id], nodes[needed])) }
  }

  expect found == expected and nodes.sorted_by(node => Int(node)) == Node.all
}
