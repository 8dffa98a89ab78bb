const unlock = Step { name: "unlock", needs: ["key"], removes: ["locked"] }
const open = Step { name: "open", needs_absent: ["locked"], adds: ["open"] }
const enter = Step { name: "enter", needs: ["open"], adds: ["inside"] }

fn door(steps: List<Step>) -> Plan { Plan { start: ["key", "locked"], steps, goal: ["inside"] } }

fn verdict(plan: Plan) -> Text {
  plan.check() catch refusal { return "{refusal}" }
  "works"
}

expect verdict(door([unlock, open, enter])) == "works"
expect verdict(Plan { steps: [], goal: [] }) == "works"

test "of several failing steps, the first is named" {
  expect door([unlock, enter, enter]).check() fails :step_failed(FailedStep {
    index: 1,
    name: "enter",
    ..,
  })

  expect verdict(door([unlock, enter, enter])) == `step 2 (enter) can't run: it needs "open"`
  expect verdict(door([open, unlock, enter])) == `step 1 (open) can't run: it needs not "locked"`
}

test "a plan whose steps all run can still miss its goal" {
  expect verdict(door([unlock, open])) == `the plan misses its goal, which needs "inside"`
  expect verdict(Plan { ..door([unlock, open, enter]), goal_absent: ["open"] })
    == `the plan misses its goal, which needs not "open"`
}

test "a fact that a step both adds and removes ends up true" {
  renew = Step { name: "renew", adds: ["lease"], removes: ["lease"] }
  expect verdict(Plan { steps: [renew], goal: ["lease"] }) == "works"
}
