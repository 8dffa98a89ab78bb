// What has to be true of any result, however large its plan and wherever its search stopped. This
// is worked out with the model, and shares nothing with the package's own check.

import loosen { Condition, Consumer, Link, LoosePlan, Plan, Refusal, partial_order }
import ./model

// For each kept step, those that have to run before it.
type Earlier = Map<Int, Set<Int>>

pub fn expect_rules(plan: Plan, loose: LoosePlan) {
  earlier = Map.of(loose.kept, step => (step, model.steps_before(loose, step)))
  expect_needed_steps(plan, loose)
  expect_least_orderings(loose, earlier)
  expect_one_link_each(plan, loose)
  for link in loose.links { expect_protected(plan, link, earlier) }
  expect_true_reasons(plan, loose)
  expect_parallel_stages(plan, loose)
}

fn expect_needed_steps(plan: Plan, loose: LoosePlan) {
  expect (loose.kept + loose.removed).sorted() == model.recording(plan)
  expect loose.removed.is_sorted() and loose.removed.all(step => not plan.steps[step].must_keep)
  expect model.first_failure(plan, loose.kept) is none
  for step in loose.kept.filter(index => not plan.steps[index].must_keep) {
    expect loose.links.any(link => link.supplier == :step(step))
    expect model.first_failure(plan, loose.kept.filter(other => other != step)) is not none
  }
}

fn expect_least_orderings(loose: LoosePlan, earlier: Earlier) {
  expect loose.ordered_pairs == earlier.values().sum(steps => steps.size)
  places = loose.orderings.filter_map(ordering => loose.kept.find(ordering.after))
  expect places.size == loose.orderings.size and places.is_sorted()
  for step in loose.kept {
    awaited = model.awaited(loose, step)
    expect Set.of(awaited).size == awaited.size
    expect not awaited.any(first => awaited.any(via => earlier[via].has(first)))
  }
}

fn expect_one_link_each(plan: Plan, loose: LoosePlan) {
  var wanted = Set<(Consumer, Condition)>()
  for condition in model.conditions(plan.goal, plan.goal_absent) { wanted.add((:goal, condition)) }
  for step in loose.kept {
    for condition in model.requirements(plan.steps[step]) { wanted.add((:step(step), condition)) }
  }

  expect loose.links.size == wanted.size
  expect Set.of(loose.links.map(link => (link.consumer, link.condition))) == wanted
}

fn expect_protected(plan: Plan, link: Link, earlier: Earlier) {
  match link.supplier {
    :start => { expect model.meets(plan.start, [link.condition]) }
    :step(supplier) => {
      expect earlier.has(supplier) and makes(plan, supplier, link.condition)
      if link.consumer is :step(consumer) { expect earlier[consumer].has(supplier) }
    }
  }

  for step, before_step in earlier {
    if not model.undoes(plan.steps[step], link.condition) { continue }
    expect (link.supplier is :step(supplier) and earlier[supplier].has(step))
      or (link.consumer is :step(consumer) and (step == consumer or before_step.has(consumer)))
  }
}

fn makes(plan: Plan, step: Int, condition: Condition) -> Bool {
  model.undoes(plan.steps[step], Condition { ..condition, is_true: not condition.is_true })
}

fn expect_true_reasons(plan: Plan, loose: LoosePlan) {
  for ordering in loose.orderings {
    (before, after) = (plan.steps[ordering.before], plan.steps[ordering.after])
    expect not ordering.reasons.is_empty()
    for reason in ordering.reasons {
      condition = reason.link().condition
      expect loose.links.has(reason.link())
      expect match reason {
        :supplies(_) =>
          makes(plan, ordering.before, condition) and model.requirements(after).has(condition)
        :protects(link) if link.consumer == :step(ordering.before) =>
          model.requirements(before).has(condition) and model.undoes(after, condition)
        :protects(_) => model.undoes(before, condition) and makes(plan, ordering.after, condition)
      }
    }
  }
}

// A stage's steps can run together, and no sooner.
fn expect_parallel_stages(plan: Plan, loose: LoosePlan) {
  expect loose.stages.flat_map(stage => stage) == loose.kept
  for number, stage in loose.stages {
    expect not stage.is_empty() and stage.is_sorted()
    for step in stage {
      awaited = model.awaited(loose, step)
      expect awaited.all(first => loose.stages[..number].any(earlier => earlier.has(first)))
      expect number == 0 or awaited.any(first => loose.stages[number - 1].has(first))
      for condition in model.requirements(plan.steps[step]) {
        expect stage.all(other => other == step or not model.undoes(plan.steps[other], condition))
      }
    }
  }
}

// The refusal of a plan that has to be refused.
pub fn refusal_of(plan: Plan) -> Refusal {
  _ = partial_order(plan) catch refusal { return refusal }
  panic("the plan works")
}
