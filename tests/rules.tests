// The rules in NOTES.md, tried on random plans against the model.

import loosen { partial_order }
import ./expectations { expect_rules }
import ./model
import ./plans { map_facts, random_plan, shuffled }

// Few enough steps that a test can list every sequence of them.
type FewSteps = Int where 0 <= it <= 7
type MoreSteps = Int where 0 <= it <= 16
type ManySteps = Int where 0 <= it <= 40
type FactCount = Int where 1 <= it <= 6

test "every sequence that follows the orderings works" (
  seed: u64,
  steps: FewSteps,
  facts: FactCount,
) {
  plan = random_plan(seed, steps, facts)
  loose = partial_order(plan)
  sequences = model.sequences(loose)
  expect sequences.has(loose.kept)
  for sequence in sequences {
    expect model.first_failure(plan, sequence) is none and loose.allows(sequence)
  }
}

test "the orderings are the fixed pairs that no others imply" (
  seed: u64,
  steps: FewSteps,
  facts: FactCount,
) {
  loose = partial_order(random_plan(seed, steps, facts))
  fixed = model.fixed_pairs(model.sequences(loose))
  direct = fixed.filter(((first, second)) => {
    not loose.kept.any(via => fixed.has((first, via)) and fixed.has((via, second)))
  })

  expect loose.ordered_pairs == fixed.size
  expect loose.orderings.map(ordering => (ordering.before, ordering.after)).sorted()
    == direct.sorted()
}

test "a shuffled plan is refused where it first fails" (
  seed: u64,
  steps: FewSteps,
  facts: FactCount,
) {
  plan = shuffled(random_plan(seed, steps, facts), seed)
  expected = model.first_failure(plan, model.recording(plan))
  _ = partial_order(plan) catch refusal {
    expect expected == if refusal is :step_failed(step) { step.index } else { steps }
    return
  }

  expect expected is none
}

test "a result keeps the rules at the default effort" (
  seed: u64,
  steps: MoreSteps,
  facts: FactCount,
) {
  set_time_limit(120s)
  plan = random_plan(seed, steps, facts)
  expect_rules(plan, partial_order(plan))
}

test "a result keeps the rules at any effort" (
  seed: u64,
  steps: ManySteps,
  facts: FactCount,
  effort: u16,
) {
  plan = random_plan(seed, steps, facts)
  expect_rules(plan, partial_order(plan, effort: 16 * Int(effort)))
}

test "a result keeps the rules wherever its search is cut short" {
  set_time_limit(120s)
  var partly_improved = 0
  for seed in 0..20 {
    plan = random_plan(u64(seed), 8 + seed, 2 + seed % 4)
    unsearched = partial_order(plan, effort: 0)
    for power in 4..20 {
      loose = partial_order(plan, effort: 1 << power)
      expect_rules(plan, loose)
      if not loose.is_loosest and loose.ordered_pairs < unsearched.ordered_pairs {
        partly_improved += 1
      }
    }
  }

  // These runs would show little if each stopped before the search began, or after it ended.
  expect partly_improved > 20
}

test "a result keeps the rules when a row of its order takes several words" {
  set_time_limit(120s)
  size = each(61, 62, 63, 126, 127, 200)
  drawn = random_plan(u64(size), size, size / 4)
  plan = each(drawn, plans.keeping_all(drawn))
  expect_rules(plan, partial_order(plan, effort: each(0, 3_000_000)))
}

test "every plan of up to three steps on one fact is loosened or rightly refused" {
  set_time_limit(120s)
  var loosened = 0
  for steps in plans.all_step_lists(each(0..=3)) {
    for plan in plans.all_plans_of(steps) {
      failure = model.first_failure(plan, model.recording(plan))
      loose = partial_order(plan) catch refusal {
        expect failure == if refusal is :step_failed(step) { step.index } else { steps.size }
        continue
      }

      expect failure is none
      expect loose.is_loosest and loose.ordered_pairs == model.fewest_pairs(plan, loose.kept)
      expect_rules(plan, loose)
      loosened += 1
    }
  }

  expect loosened > 0
}

test "listing a fact twice is the same as listing it once" (
  seed: u64,
  steps: FewSteps,
  facts: FactCount,
) {
  plan = random_plan(seed, steps, facts)
  doubled = map_facts(plan, listed => listed + listed)
  expect partial_order(doubled) == partial_order(plan)
}
