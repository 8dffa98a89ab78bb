import ./loose_plan { Supplier }

const painting = Plan {
  steps: [
    Step { name: "fetch ladder", needs_absent: ["rain"], adds: ["ladder"] },
    Step { name: "paint", needs: ["ladder"], adds: ["painted"] },
    Step { name: "return ladder", removes: ["ladder"] },
    Step { name: "make tea", adds: ["tea"] },
  ],
  goal: ["painted"],
}

fn link(supplier: Supplier, consumer: Consumer, fact: Str, is_true: Bool = true) -> Link {
  Link { supplier, consumer, condition: Condition { fact, is_true } }
}

const ladder = link(:step(0), :step(1), "ladder")
const supplying = Ordering { before: 0, after: 1, reasons: [:supplies(ladder)] }
const protecting = Ordering { before: 1, after: 2, reasons: [:protects(ladder)] }

const good = LoosePlan {
  kept: [0, 3, 1, 2],
  removed: [],
  stages: [[0, 3], [1], [2]],
  orderings: [supplying, protecting],
  links: [link(:start, :step(0), "rain", false), ladder, link(:step(1), :goal, "painted")],
  ordered_pairs: 3,
  is_loosest: true,
}

expect is_safe(painting, good) and has_true_reasons(painting, good)

test "a sequence has to run each kept step once, in order" {
  expect good.allows([3, 0, 1, 2]) and good.allows([0, 1, 2, 3])
  expect not good.allows([0, 2, 1, 3])
  expect not good.allows([0, 1, 2])
  expect not good.allows([0, 1, 2, 3, 3])
  expect not good.allows([0, 1, 2, 3, -1])
}

test "an order that leaves a link open to harm is rejected" {
  expect not is_safe(painting, LoosePlan { ..good, orderings: [each(supplying, protecting)] })
}

test "an order that nothing can follow is rejected" {
  back = Ordering { before: 2, after: 0, reasons: [:protects(ladder)] }
  expect not is_safe(painting, LoosePlan { ..good, orderings: [back, supplying, protecting] })
}

test "a requirement needs a link, from a step that really supplies it" {
  at = each(0..3)
  var missing = good, mistaken = good
  _ = missing.links.remove(at)
  mistaken.links[at].supplier = :step(3)
  expect not is_safe(painting, missing) and not is_safe(painting, mistaken)
}

test "a supplier has to be kept" {
  expect not is_safe(painting, LoosePlan {
    ..good,
    kept: [],
    orderings: [],
    links: [good.links[2]],
  })
}

test "a missing or false reason is rejected" {
  reasons: List<List<Reason>> = [
    [],
    [:protects(ladder)],
    [:supplies(link(:step(0), :step(1), "tea"))],
  ]
  wrong = Ordering { ..supplying, reasons: each(reasons) }
  expect not has_true_reasons(painting, LoosePlan { ..good, orderings: [wrong, protecting] })
}

test "each step has to be listed once, with the removed ones in rising order" {
  expect lists_each_step_once(painting, LoosePlan { ..good, kept: [1, 0], removed: [2, 3] })
  wrong: List<(List<Int>, List<Int>)> = [
    ([0, 1], [2]),
    ([0, 1, 2], [2, 3]),
    ([0, 1, 1], [2, 3]),
    ([0, 1], [2, 2, 3]),
    ([0, 1], [3, 2]),
    ([0, 1, -1], [2, 3]),
    ([0, 1], [2, 3, 4]),
  ]
  (kept, removed) = each(wrong)
  expect not lists_each_step_once(painting, LoosePlan { ..good, kept, removed })
}

test "an idle step is rejected, and so is the loss of one that has to be kept" {
  needed = LoosePlan { ..good, kept: [0, 1], removed: [2, 3] }
  with_tea = LoosePlan { ..good, kept: [0, 3, 1], removed: [2] }
  expect keeps_what_serves(painting, needed) and not keeps_what_serves(painting, with_tea)

  var thirsty = painting
  thirsty.steps[3].must_keep = true
  expect keeps_what_serves(thirsty, with_tea) and not keeps_what_serves(thirsty, needed)
}
