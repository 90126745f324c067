import ./plan { Entry }
import ./supervisor { Phase }

fn chain() -> Plan {
  plan.arrange([
    Entry { name: "saw", command: ["run"], depends_on: ["dust"] },
    Entry { name: "coolant", command: ["run"], depends_on: [] },
    Entry { name: "dust", command: ["run"], depends_on: ["coolant"] },
  ])
}

test "each phase has its word, and only a running dependency isn't waited for" {
  now = Clock.monotonic()
  (phase, word): (Phase, Str) = each(
    (:starting(now + 1ms), "starting"),
    (:healthy(now + 1ms), "running"),
    (:starting(now), "stopping"),
    (:healthy(now), "stopping"),
    (:quiet, "stopping"),
    (:stopping(now + 1s), "stopping"),
    (:dying, "stopping"),
    (:down(now + 1s), "down"),
    (:given_up(now), "given up"),
  )

  is_held = each(true, false)
  states = [State { phase, is_held }, State { phase: :given_up(now) }, State { phase: :down(now) }]
  expect lines(chain(), Snapshot { states: copy states[..], time: now }) == [
    if is_held { "coolant: {word}, held" } else { "coolant: {word}" },
    "dust: given up",
    if word == "running" {
      "saw: down, waiting for dust"
    } else {
      "saw: down, waiting for coolant, dust"
    },
  ]
}
