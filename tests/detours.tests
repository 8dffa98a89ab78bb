// A recorded detour only stays if one of its steps has to be kept, or if it saves steps.

import loosen { Plan, Step, default_effort, partial_order }
import random
import ./kitchen { buy, removed }
import ./model
import ./plans { interleaved, joined, random_detour, random_plan }

const put_down = Step {
  name: "put down",
  needs: ["in hand"],
  adds: ["on bench"],
  removes: ["in hand"],
}

const pick_up = Step {
  name: "pick up",
  needs: ["on bench"],
  adds: ["in hand"],
  removes: ["on bench"],
}

test "a detour is removed, though neither half of it could go alone" {
  cut = Step { name: "cut", needs: ["in hand"], adds: ["slices"] }
  expect removed([put_down, pick_up, cut], "slices") == [0, 1]
}

test "a detour stays if one of its steps has to be kept" {
  inspect = Step { name: "inspect", needs: ["on bench"], must_keep: true }
  plan = Plan { start: ["in hand"], steps: [put_down, inspect, pick_up], goal: ["in hand"] }
  loose = partial_order(plan)
  expect loose.kept == [0, 1, 2] and loose.stages.size == 3 and loose.ordered_pairs == 3
}

test "a detour is removed when one step ends what two began" {
  plan = Plan {
    start: ["saw racked", "drill racked"],
    steps: [
      Step { name: "take saw", needs: ["saw racked"], adds: ["saw"], removes: ["saw racked"] },
      buy,
      Step { name: "take drill", adds: ["drill"], removes: ["drill racked"] },
      Step {
        name: "put both away",
        needs: ["saw", "drill"],
        adds: ["saw racked", "drill racked"],
        removes: ["saw", "drill"],
      },
    ],
    goal: ["bread", "saw racked", "drill racked"],
  }

  expect partial_order(plan).removed == [0, 2, 3]
}

// Launches some services, stops each one, and resumes them all.
fn restart(services: [Text]) -> Plan {
  (up, stopped) = (services.map(name => "{name} up"), services.map(name => "{name} stopped"))
  stops = List.filled_by(up.size, n => Step { name: "stop", adds: [stopped[n]], removes: [up[n]] })
  resume = Step { name: "resume", needs: stopped, adds: up, removes: stopped }
  Plan { steps: [Step { name: "launch", adds: up }] + stops + [resume], goal: up }
}

test "the step that did the work is kept, and not a detour that does it again" {
  plan = restart(List.filled_by(each(2, 50), n => "service {n}"))
  expect partial_order(plan, effort: each(0, default_effort)).kept == [0]
}

test "such a detour goes when other work is done in the middle of it" {
  var plan = restart(["db", "web"])
  plan.steps.insert(2, Step { name: "send notice", adds: ["notified"] })
  plan.goal.push("notified")
  loose = partial_order(plan, effort: each(0, default_effort))
  expect loose.kept == [0, 2] and loose.orderings.is_empty()
}

const buying = Plan {
  steps: [
    Step { name: "mill", adds: ["flour"] },
    Step { name: "bake", needs: ["flour"], adds: ["bread"] },
    Step { name: "buy", adds: ["bread"] },
  ],
  goal: ["bread"],
}

fn three_launches() -> Plan {
  up: List<Text> = ["db up", "web up", "cache up"]
  stop = Step { name: "stop all", adds: ["stopped"], removes: up }
  resume = Step { name: "resume", needs: ["stopped"], adds: up, removes: ["stopped"] }
  Plan { steps: up.map(fact => Step { name: "launch", adds: [fact] }) + [stop, resume], goal: up }
}

test "a detour stays if it's the shorter way to do a job" {
  effort = each(0, default_effort)
  expect partial_order(buying, effort).kept == [2]
  expect partial_order(three_launches(), effort).kept == [3, 4]
}

test "each detour has to save steps itself, and can't lean on another that does" {
  shortcuts = each(1, 5)
  var plan = joined([restart(["db", "web"])] + List.filled(shortcuts, buying))
  plan.start.push("logged in")
  for edit step in plan.steps {
    step.needs.push("logged in")
    step.adds += ["logged in", "log written"]
  }

  expect partial_order(plan, effort: each(0, default_effort)).kept
    == [0] + List.filled_by(shortcuts, n => 6 + 3 * n)
}

test "a detour goes if turning other steps round saves as many" {
  plan = Plan {
    steps: [
      Step { name: "saw", adds: ["planks", "dust"] },
      Step { name: "sweep", adds: ["swept"], removes: ["dust"] },
      Step { name: "buy planks", adds: ["planks"] },
      Step { name: "sand", needs_absent: ["dust"], adds: ["sanded", "dust"] },
    ],
    goal: ["planks", "sanded"],
  }

  expect partial_order(plan).kept == [3, 0]
}

test "any detour is removed, whatever else goes on during it" {
  set_time_limit(120s)
  for seed in 0..1_000 {
    work = random_plan(u64(seed), seed % 7, 3)
    plan = interleaved(work, random_detour(u64(seed), 1 + seed % 11, 2 + seed % 5), u64(seed))
    loose = partial_order(plan, effort: 0)
    expect loose.kept.all(step => plan.steps[step].name != "wander")
  }
}

// Steps that each change a few facts, and then one that puts them all back. Each leaves a trace for
// that one to clear, so that none of them is part of any other detour.
fn with_a_detour(plan: Plan, seed: u64, fact_count: Size) -> Plan {
  var rng = random.new(~seed), changed = Set<Text>(), detour = List<Step>()
  at = rng.below(plan.steps.size + 1)
  facts = Set.of(model.replay(plan, model.recording(plan)[..at]))
  traces = List.filled_by(1 + rng.below(3), n => "trace {n}")
  for left in traces {
    drawn = List.filled_by(1 + rng.below(2), _ => "f{rng.below(fact_count)}")
    changed.extend(drawn)
    (were_true, were_false) = (drawn.filter(f => facts.has(f)), drawn.filter(f => not facts.has(f)))
    detour.push(Step { name: "wander", adds: were_false + [left], removes: were_true })
  }

  detour.push(Step {
    name: "wander",
    needs: traces,
    adds: changed.intersection(facts).keys(),
    removes: changed.difference(facts).keys() + traces,
  })

  Plan { ..plan, steps: plan.steps[..at] + detour + plan.steps[at..] }
}

// Whether any steps at all can be left out, so that the rest still run and end with the same facts.
fn might_have_a_detour(plan: Plan) -> Bool {
  all = model.recording(plan)
  ending = Set.of(model.replay(plan, all))
  for choice in 0..(1 << all.size) - 1 {
    rest = all.filter(at => (choice >> at) % 2 == 1 or plan.steps[at].must_keep)
    if rest == all or model.first_failure(plan, rest) is not none { continue }
    if Set.of(model.replay(plan, rest)) == ending { return true }
  }

  false
}

test "a detour on a plan's own facts never costs steps, and only stays if it saves some" {
  set_time_limit(120s)
  effort = each(0, default_effort)
  var gone = 0
  for seed in 0..6_000 {
    work = random_plan(u64(seed), 2 + seed % 5, 2 + seed % 4)
    if might_have_a_detour(work) { continue }
    other = Plan { steps: List.filled(seed % 3, Step { name: "other", must_keep: true }), goal: [] }
    plan = interleaved(with_a_detour(work, u64(seed), 2 + seed % 4), other, u64(seed))
    kept = partial_order(plan, effort).kept
    without_it = partial_order(work, effort).kept.size + other.steps.size
    if kept.any(step => plan.steps[step].name == "wander") {
      expect kept.size < without_it
    } else {
      expect kept.size <= without_it
      gone += 1
    }
  }

  expect gone > 1_000
}
