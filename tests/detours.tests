// A recorded detour only stays if one of its steps has to be kept, or if it saves steps.

import loosen { Plan, Step, default_effort, partial_order }

// Launches some services, stops each one, and resumes them all.
fn restart(services: [Text]) -> Plan {
  (up, stopped) = (services.map(name => "{name} up"), services.map(name => "{name} stopped"))
  stops = List.filled_by(up.size, n => Step { name: "stop", adds: [stopped[n]], removes: [up[n]] })
  resume = Step { name: "resume", needs: stopped, adds: up, removes: stopped }
  Plan { steps: [Step { name: "launch", adds: up }] + stops + [resume], goal: up }
}

test "the step that did the work is kept, and not a detour that does it again" {
  plan = restart(List.filled_by(each(2, 50), n => "service {n}"))
  expect partial_order(plan, effort: each(0, default_effort)).kept == [0]
}

test "such a detour goes when other work is done in the middle of it" {
  var plan = restart(["db", "web"])
  plan.steps.insert(2, Step { name: "send notice", adds: ["notified"] })
  plan.goal.push("notified")
  loose = partial_order(plan, effort: each(0, default_effort))
  expect loose.kept == [0, 2] and loose.orderings.is_empty()
}

test "the first copy is kept, whatever order the copies list their facts in" {
  plan = Plan {
    steps: [
      Step { name: "buy", adds: ["bread", "milk"] },
      Step {
        name: "eat",
        removes: ["bread"],
        adds: if each(false, true) { ["crumbs"] } else { [] },
      },
      Step { name: "buy", adds: ["milk", "bread"] },
    ],
    goal: ["bread"],
  }

  expect partial_order(plan, effort: each(0, default_effort)).kept == [0]
}

const buying = Plan {
  steps: [
    Step { name: "mill", adds: ["flour"] },
    Step { name: "bake", needs: ["flour"], adds: ["bread"] },
    Step { name: "buy", adds: ["bread"] },
  ],
  goal: ["bread"],
}

fn three_launches() -> Plan {
  up: List<Text> = ["db up", "web up", "cache up"]
  stop = Step { name: "stop all", adds: ["stopped"], removes: up }
  resume = Step { name: "resume", needs: ["stopped"], adds: up, removes: ["stopped"] }
  Plan { steps: up.map(fact => Step { name: "launch", adds: [fact] }) + [stop, resume], goal: up }
}

test "a detour stays if it's the shorter way to do a job" {
  effort = each(0, default_effort)
  expect partial_order(buying, effort).kept == [2]
  expect partial_order(three_launches(), effort).kept == [3, 4]
}
