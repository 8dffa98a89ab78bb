// Takes the best of two ways to shorten one sequence.
//
// The steps that only one way has are disputed. They fall into groups, such that whether a
// requirement is met depends on just one group. So either way can be chosen for each.

import bitset { BitSet }
import graph { UnionFind }
import ../numbered { NumberedPlan, fact_of }
import ../order { max_size }

// The steps of `usual`, but with those of `other` in each group where that has strictly fewer. Both
// run as they were recorded. It isn't proved that the result works, so the caller checks.
pub fn taken(plan: NumberedPlan, usual: BitSet, other: BitSet) -> BitSet {
  proved require plan.is_well_formed(), plan.steps.size <= max_size
  claim never panics

  var groups = groups_of(plan, usual, other), members = Map<Size, List<Size>>()
  for index in 0..plan.steps.size {
    if usual.has(index) != other.has(index) {
      members.get_or_insert(groups.find(index), []).push(index)
    }
  }

  var chosen = copy usual
  for _, group in members {
    if group.count(index => other.has(index)) < group.count(index => usual.has(index)) {
      chosen.toggle_all(BitSet.of(group))
    }
  }

  chosen
}

type Index = Size where it < max_size

fn groups_of(plan: NumberedPlan, usual: BitSet, other: BitSet) -> UnionFind {
  proved require plan.is_well_formed(), plan.steps.size <= max_size
  claim never panics

  // What the undisputed steps have left, and for each fact, the others that may have changed it
  // since.
  var holds = copy plan.start, changers = Map<Size, List<Index>>(), groups = UnionFind.new()
  for index, step in plan.steps {
    if not usual.has(index) and not other.has(index) { continue }
    is_disputed = usual.has(index) != other.has(index)
    for condition in step.needs {
      changer = join_changers(condition, edit changers, edit groups) else continue
      if is_disputed { _ = groups.union(index, changer) }
    }

    for condition in step.makes {
      if not is_disputed {
        changers.swap_remove(fact_of(condition))
      } else if not holds[condition] or changers.has(fact_of(condition)) {
        changers.get_or_insert(fact_of(condition), []).push(index)
      }
    }

    if not is_disputed { step.apply(edit holds) }
  }

  for condition in plan.goal { _ = join_changers(condition, edit changers, edit groups) }
  groups
}

// Puts the steps that decide a requirement in one group, and returns one to stand for them all.
fn join_changers(
  condition: Size,
  edit changers: Map<Size, List<Index>>,
  edit groups: UnionFind,
) -> Index? {
  claim never panics

  edit steps = changers.get(fact_of(condition)) else return none
  first = try steps.first()
  for index in steps { _ = groups.union(first, index) }
  steps.truncate(1)
  first
}
