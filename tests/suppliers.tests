// The recorded suppliers stand, unless others give a strictly looser order.

import loosen { LoosePlan, Plan, Step, default_effort, explain, partial_order }
import ./model
import ./plans { random_plan }

const bake = Step { name: "bake", adds: ["bread", "cake"] }
const eat = Step { name: "eat", removes: ["bread"] }
const shop = Step { name: "shop", adds: ["bread", "milk"] }
const toast = Step { name: "toast", needs: ["bread"], adds: ["toast"] }

test "removing a step that supplies nothing doesn't change who supplies another" {
  plan = Plan { steps: [bake, eat, shop, toast], goal: ["cake", "milk", "toast"] }
  loose = partial_order(plan, effort: each(0, default_effort))
  expect loose.removed == [1] and loose.orderings.size == 1
  expect explain(plan, loose).ends_with("#3 shop before #4 toast\n  #3 supplies \"bread\"")
}

test "removing a step that supplies nothing doesn't tighten the order" {
  order_flour = Step { name: "order flour", adds: ["flour"] }
  plan = Plan {
    steps: [order_flour, Step { ..bake, needs: ["flour"] }, eat, shop, toast],
    goal: ["cake", "milk", "toast"],
  }

  loose = partial_order(plan, effort: each(0, default_effort))
  expect loose.orderings.map(ordering => (ordering.before, ordering.after)) == [(0, 1), (3, 4)]
  expect loose.ordered_pairs == 2 and loose.stages.size == 2
}

test "a supplier does change if that loosens the order" {
  plan = Plan { start: ["bread"], steps: [eat, shop, toast], goal: ["milk", "toast"] }
  loose = partial_order(plan, effort: each(0, default_effort))
  expect loose.removed == [0] and loose.orderings.is_empty()
  expect loose.links.any(link => link.supplier == :start and link.consumer == :step(2))
}

// Returns whether the rule applied, with some step removed.
fn expect_recorded_suppliers(plan: Plan, loose: LoosePlan) -> Bool {
  recorded = loose.links.map(link => model.as_recorded(plan, link))
  if recorded.any(link => link.supplier is :step(index) and loose.removed.has(index)) {
    return false
  }

  expect loose.links == recorded
    or loose.ordered_pairs < model.recorded_pairs(plan, loose.kept, recorded)
  not loose.removed.is_empty()
}

test "recorded suppliers that are all kept still supply, unless the order is strictly looser" {
  set_time_limit(120s)
  effort = each(0, 300, 3_000, 100_000)
  var applied = 0
  for seed in 0..4_000 {
    plan = random_plan(u64(seed), 3 + seed % 14, 1 + seed % 5)
    if expect_recorded_suppliers(plan, partial_order(plan, effort)) { applied += 1 }
  }

  expect applied > 1_000
}
