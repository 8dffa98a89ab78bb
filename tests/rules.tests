// The rules in NOTES.md, tried on random plans against the model.

import loosen { partial_order }
import random
import ./model
import ./plans { random_plan }

// Few enough steps that a test can list every sequence of them.
type FewSteps = Int where 0 <= it <= 7
type MoreSteps = Int where 0 <= it <= 16
type FactCount = Int where 1 <= it <= 6

test "every sequence that follows the orderings works" (
  seed: u64,
  steps: FewSteps,
  facts: FactCount,
) {
  plan = random_plan(seed, steps, facts)
  loose = partial_order(plan)
  sequences = model.sequences(loose)
  expect sequences.has(loose.kept)
  for sequence in sequences {
    expect model.first_failure(plan, sequence) is none and loose.allows(sequence)
  }
}

test "the orderings are the fixed pairs that no others imply" (
  seed: u64,
  steps: FewSteps,
  facts: FactCount,
) {
  loose = partial_order(random_plan(seed, steps, facts))
  fixed = model.fixed_pairs(model.sequences(loose))
  direct = fixed.filter(((first, second)) => {
    not loose.kept.any(via => fixed.has((first, via)) and fixed.has((via, second)))
  })

  expect loose.ordered_pairs == fixed.size
  expect loose.orderings.map(ordering => (ordering.before, ordering.after)).sorted()
    == direct.sorted()
}

test "each ordering has a true reason" (seed: u64, steps: MoreSteps, facts: FactCount) {
  plan = random_plan(seed, steps, facts)
  for ordering in partial_order(plan).orderings {
    (before, after) = (plan.steps[ordering.before], plan.steps[ordering.after])
    expect not ordering.reasons.is_empty()
    for reason in ordering.reasons {
      condition = reason.link().condition
      opposite = loosen.Condition { ..condition, is_true: not condition.is_true }
      expect match reason {
        :supplies(_) => model.undoes(before, opposite) and model.requirements(after).has(condition)
        :protects(link) if link.consumer == :step(ordering.before) =>
          model.requirements(before).has(condition) and model.undoes(after, condition)
        :protects(_) => model.undoes(before, condition) and model.undoes(after, opposite)
      }
    }
  }
}

test "a stage's steps can run together, and no sooner" (
  seed: u64,
  steps: MoreSteps,
  facts: FactCount,
) {
  plan = random_plan(seed, steps, facts)
  loose = partial_order(plan)
  expect loose.stages.flat_map(stage => stage) == loose.kept
  for number, stage in loose.stages {
    expect not stage.is_empty() and stage.is_sorted()
    for step in stage {
      awaited =
        loose.orderings.filter(ordering => ordering.after == step).map(ordering => ordering.before)
      expect awaited.all(first => loose.stages[..number].any(earlier => earlier.has(first)))
      expect number == 0 or awaited.any(first => loose.stages[number - 1].has(first))
      for condition in model.requirements(plan.steps[step]) {
        expect stage.all(other => other == step or not model.undoes(plan.steps[other], condition))
      }
    }
  }
}

test "a shuffled plan is refused where it first fails" (
  seed: u64,
  steps: FewSteps,
  facts: FactCount,
) {
  var plan = random_plan(seed, steps, facts), rng = random.new(seed)
  rng.shuffle(edit plan.steps)
  expected = model.first_failure(plan, List.filled_by(steps, index => index))
  _ = partial_order(plan) catch refusal {
    expect expected == if refusal is :step_failed(step) { step.index } else { steps }
    return
  }

  expect expected is none
}

test "a step is kept only if it serves, or has to be" (
  seed: u64,
  steps: MoreSteps,
  facts: FactCount,
) {
  plan = random_plan(seed, steps, facts)
  loose = partial_order(plan)
  expect (loose.kept + loose.removed).sorted() == List.filled_by(steps, index => index)
  expect loose.removed.is_sorted() and loose.removed.all(step => not plan.steps[step].must_keep)
  for step in loose.kept.filter(index => not plan.steps[index].must_keep) {
    expect loose.links.any(link => link.supplier == :step(step))
    expect model.first_failure(plan, loose.kept.filter(other => other != step)) is not none
  }
}
