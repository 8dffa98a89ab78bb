// Slow and obvious versions of the spec's terms, which use only the package's types.

import loosen { Condition, LoosePlan, Plan, Step }

pub fn conditions(present: [Text], absent: [Text]) -> List<Condition> {
  present.map(fact => Condition { fact }) + absent.map(fact => Condition { fact, is_true: false })
}

pub fn requirements(step: Step) -> List<Condition> { conditions(step.needs, step.needs_absent) }

pub fn facts_after(facts: [Text], step: Step) -> List<Text> {
  facts.filter(fact => not step.removes.has(fact)) + step.adds
}

pub fn meets(facts: [Text], wanted: [Condition]) -> Bool {
  wanted.all(condition => facts.has(condition.fact) == condition.is_true)
}

pub fn undoes(step: Step, condition: Condition) -> Bool {
  facts: List<Text> = if condition.is_true { [condition.fact] } else { [] }
  not meets(facts_after(facts, step), [condition])
}

// The place of the first step that can't run, or the sequence's size if it only misses the goal.
pub fn first_failure(plan: Plan, sequence: [Int]) -> Int? {
  var facts = copy plan.start
  for at, index in sequence {
    if not meets(facts, requirements(plan.steps[index])) { return at }
    facts = facts_after(facts, plan.steps[index])
  }

  if meets(facts, conditions(plan.goal, plan.goal_absent)) { none } else { sequence.size }
}

// Every sequence of the kept steps that begins with `done` and follows the orderings.
pub fn sequences(loose: LoosePlan, done: List<Int> = []) -> List<List<Int>> {
  if done.size == loose.kept.size { return [done] }
  ready = loose.kept.filter(step => {
    not done.has(step)
      and loose.orderings.all(ordering => ordering.after != step or done.has(ordering.before))
  })

  ready.flat_map(step => sequences(loose, done + [step]))
}

// The pairs of steps that are in the same order in all of the sequences.
pub fn fixed_pairs(all: [List<Int>]) -> List<(Int, Int)> {
  var pairs = List<(Int, Int)>()
  for at, second in all[0] {
    for first in all[0][..at] {
      if all.all(
        sequence => sequence.first_where(step => step == first or step == second) == first
      ) {
        pairs.push((first, second))
      }
    }
  }

  pairs
}
