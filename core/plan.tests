const unlock = Step { name: "unlock", needs: ["key"], removes: ["locked"] }
const open = Step { name: "open", needs_absent: ["locked"], adds: ["open"] }
const enter = Step { name: "enter", needs: ["open"], adds: ["inside"] }

fn door(steps: List<Step>) -> Plan { Plan { start: ["key", "locked"], steps, goal: ["inside"] } }

fn verdict(plan: Plan) -> Text {
  plan.check() catch refusal { return "{refusal}" }
  "works"
}

expect verdict(door([unlock, open, enter])) == "works"
expect verdict(Plan { steps: [], goal: [] }) == "works"

test "of several failing steps, the first is named" {
  expect door([unlock, enter, enter]).check() fails :step_failed(FailedStep {
    index: 1,
    name: "enter",
    ..,
  })

  expect verdict(door([unlock, enter, enter])) == `step 2 (enter) can't run: it needs "open"`
  expect verdict(door([open, unlock, enter])) == `step 1 (open) can't run: it needs not "locked"`
}

test "a plan whose steps all run can still miss its goal" {
  expect verdict(door([unlock, open])) == `the plan misses its goal, which needs "inside"`
  expect verdict(Plan { ..door([unlock, open, enter]), goal_absent: ["open"] })
    == `the plan misses its goal, which needs not "open"`
}

test "a fact that a step both adds and removes ends up true" {
  renew = Step { name: "renew", adds: ["lease"], removes: ["lease"] }
  expect verdict(Plan { steps: [renew], goal: ["lease"] }) == "works"
}

test "a refusal names the first unmet need, and only then one that has to be absent" {
  start: List<Text> = ["a", "x", "y"]
  plan = Plan { start, steps: [], goal: ["a", "b", "c"], goal_absent: ["w", "x", "y"] }
  expect verdict(plan).ends_with(`needs "b"`)
  expect verdict(Plan { ..plan, goal: ["a"] }).ends_with(`needs not "x"`)
}

test "a goal that needs a fact both present and absent is missed either way" {
  plan = Plan { steps: [], goal: ["open"], goal_absent: ["open"] }
  expect verdict(plan) == `the plan misses its goal, which needs "open"`
  expect verdict(Plan { ..plan, steps: [Step { name: "open", adds: ["open"] }] })
    == `the plan misses its goal, which needs not "open"`
}

test "facts are compared byte for byte" {
  goal: List<Text> = [each("Café", "café ", "cafe\u{301}", "")]
  expect Plan { start: ["café"], steps: [], goal }.check() fails :goal_missed(_)
}
