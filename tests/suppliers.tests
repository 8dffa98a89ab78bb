// The recorded suppliers stand, unless others give a strictly looser order.

import loosen { Plan, Step, default_effort, explain, partial_order }

const bake = Step { name: "bake", adds: ["bread", "cake"] }
const eat = Step { name: "eat", removes: ["bread"] }
const shop = Step { name: "shop", adds: ["bread", "milk"] }
const toast = Step { name: "toast", needs: ["bread"], adds: ["toast"] }

test "removing a step that supplies nothing doesn't change who supplies another" {
  plan = Plan { steps: [bake, eat, shop, toast], goal: ["cake", "milk", "toast"] }
  loose = partial_order(plan, effort: each(0, default_effort))
  expect loose.removed == [1] and loose.orderings.size == 1
  expect explain(plan, loose).ends_with("#3 shop before #4 toast\n  #3 supplies \"bread\"")
}

test "removing a step that supplies nothing doesn't tighten the order" {
  order_flour = Step { name: "order flour", adds: ["flour"] }
  plan = Plan {
    steps: [order_flour, Step { ..bake, needs: ["flour"] }, eat, shop, toast],
    goal: ["cake", "milk", "toast"],
  }

  loose = partial_order(plan, effort: each(0, default_effort))
  expect loose.orderings.map(ordering => (ordering.before, ordering.after)) == [(0, 1), (3, 4)]
  expect loose.ordered_pairs == 2 and loose.stages.size == 2
}

test "a supplier does change if that loosens the order" {
  plan = Plan { start: ["bread"], steps: [eat, shop, toast], goal: ["milk", "toast"] }
  loose = partial_order(plan, effort: each(0, default_effort))
  expect loose.removed == [0] and loose.orderings.is_empty()
  expect loose.links.any(link => link.supplier == :start and link.consumer == :step(2))
}
