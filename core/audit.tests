import ./loose_plan { Supplier }
import ./plan { Step }

const painting = Plan {
  steps: [
    Step { name: "fetch ladder", needs_absent: ["rain"], adds: ["ladder"] },
    Step { name: "paint", needs: ["ladder"], adds: ["painted"] },
    Step { name: "return ladder", removes: ["ladder"] },
    Step { name: "make tea", adds: ["tea"] },
  ],
  goal: ["painted"],
}

const painting_sets = fact_sets.of(painting)

fn link(supplier: Supplier, consumer: Consumer, fact: Str, is_true: Bool = true) -> Link {
  Link { supplier, consumer, condition: Condition { fact, is_true } }
}

const ladder = link(:step(0), :step(1), "ladder")
const supplying = Ordering { before: 0, after: 1, reasons: [:supplies(ladder)] }
const protecting = Ordering { before: 1, after: 2, reasons: [:protects(ladder)] }

const good = LoosePlan {
  kept: [0, 3, 1, 2],
  removed: [],
  stages: [[0, 3], [1], [2]],
  orderings: [supplying, protecting],
  links: [link(:start, :step(0), "rain", false), ladder, link(:step(1), :goal, "painted")],
  ordered_pairs: 3,
  is_loosest: true,
}

fn passes_as_safe(loose: LoosePlan) -> Bool {
  Chains.of(loose, 4) is some(chains)
    and has_one_link_each(painting, loose)
    and has_safe_links(painting, painting_sets, loose, chains)
}

expect passes_as_safe(good) and has_true_reasons(painting, painting_sets, good)

test "a sequence has to run each kept step once, in order" {
  expect good.allows([3, 0, 1, 2]) and good.allows([0, 1, 2, 3])
  expect not good.allows([0, 2, 1, 3])
  expect not good.allows([0, 1, 2])
  expect not good.allows([0, 1, 2, 3, 3])
  expect not good.allows([0, 1, 2, 3, -1])
}

test "an order that leaves a link open to harm is rejected" {
  expect not passes_as_safe(LoosePlan { ..good, orderings: [each(supplying, protecting)] })
}

test "an order that nothing can follow is rejected" {
  back = Ordering { before: 2, after: 0, reasons: [:protects(ladder)] }
  expect not passes_as_safe(LoosePlan { ..good, orderings: [back, supplying, protecting] })
}

test "a requirement needs a link, from a step that really supplies it" {
  at = each(0..3)
  var missing = good, mistaken = good
  _ = missing.links.remove(at)
  mistaken.links[at].supplier = :step(3)
  expect not passes_as_safe(missing) and not passes_as_safe(mistaken)
}

test "a second link for a requirement is rejected, and so is a link for no requirement" {
  extra = each(ladder, link(:start, :step(1), "rain", false), link(:step(3), :goal, "tea"))
  expect not has_one_link_each(painting, LoosePlan { ..good, links: good.links + [extra] })
}

test "a link to a removed step is rejected" {
  expect not has_one_link_each(painting, LoosePlan { ..good, kept: [3, 1, 2], removed: [0] })
}

test "a supplier has to be kept" {
  expect not passes_as_safe(LoosePlan { ..good, kept: [], orderings: [], links: [good.links[2]] })
}

test "a missing or false reason is rejected" {
  reasons: List<List<Reason>> = [
    [],
    [:protects(ladder)],
    [:supplies(link(:step(0), :step(1), "tea"))],
  ]
  wrong = Ordering { ..supplying, reasons: each(reasons) }
  expect not has_true_reasons(painting, painting_sets, LoosePlan {
    ..good,
    orderings: [wrong, protecting],
  })
}

test "each step has to be listed once, with the removed ones in rising order" {
  expect lists_each_step_once(painting, LoosePlan { ..good, kept: [1, 0], removed: [2, 3] })
  wrong: List<(List<Int>, List<Int>)> = [
    ([0, 1], [2]),
    ([0, 1, 2], [2, 3]),
    ([0, 1, 1], [2, 3]),
    ([0, 1], [2, 2, 3]),
    ([0, 1], [3, 2]),
    ([0, 1, -1], [2, 3]),
    ([0, 1], [2, 3, 4]),
  ]
  (kept, removed) = each(wrong)
  expect not lists_each_step_once(painting, LoosePlan { ..good, kept, removed })
}

test "an idle step is rejected, and so is the loss of one that has to be kept" {
  needed = LoosePlan { ..good, kept: [0, 1], removed: [2, 3] }
  with_tea = LoosePlan { ..good, kept: [0, 3, 1], removed: [2] }
  expect keeps_what_serves(painting, needed) and not keeps_what_serves(painting, with_tea)

  var thirsty = painting
  thirsty.steps[3].must_keep = true
  expect keeps_what_serves(thirsty, with_tea) and not keeps_what_serves(thirsty, needed)
}

fn ordered(pairs: [(Int, Int)]) -> LoosePlan {
  LoosePlan {
    ..good,
    orderings: pairs.map(((before, after)) => Ordering { before, after, reasons: [] }),
  }
}

fn chains_of(loose: LoosePlan) -> Chains {
  Chains.of(loose, 4) else panic("they're listed in order")
}

test "an ordering is rejected if it goes backward, names no kept step or is listed out of turn" {
  wrong: List<List<(Int, Int)>> = [[(1, 0)], [(1, 1)], [(0, 4)], [(-1, 0)], [(1, 2), (0, 1)]]
  expect Chains.of(ordered(each(wrong)), 4) is none
}

test "an ordering is rejected if it's repeated, or follows from a chain" {
  diamond = ordered([(0, 3), (0, 1), (3, 2), (1, 2)])
  expect has_no_spare_ordering(diamond, chains_of(diamond))

  wrong: List<List<(Int, Int)>> = [
    [(0, 1), (3, 1), (0, 1)],
    [(0, 3), (3, 1), (0, 2), (1, 2)],
    [(0, 1), (1, 2), (0, 2)],
  ]
  loose = ordered(each(wrong))
  expect not has_no_spare_ordering(loose, chains_of(loose))
}

test "a pair counts once, however many chains order it" {
  diamond = LoosePlan { ..ordered([(0, 3), (0, 1), (3, 2), (1, 2)]), ordered_pairs: each(-1..8) }
  expect counts_its_pairs(diamond, chains_of(diamond)) == (diamond.ordered_pairs == 5)
}

test "stages are rejected if a step is missing, too early or later than it has to be" {
  expect has_earliest_stages(painting, good)
  wrong: List<List<List<Int>>> = [
    [[0, 3], [1]],
    [[0, 3], [1], [2, 3]],
    [[0, 3], [1, 2]],
    [[0], [3, 1], [2]],
    [[0, 3], [1], [2], []],
  ]
  expect not has_earliest_stages(painting, LoosePlan { ..good, stages: each(wrong) })
}
