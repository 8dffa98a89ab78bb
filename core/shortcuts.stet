// Takes the best of two ways to shorten one sequence.
//
// The steps that only one way has fall into groups, such that no group sets a fact that another
// sets or needs. Each fact then goes just as it does in one of the two ways, whichever is chosen
// for each group, so every choice works.

import bitset { BitSet }
import graph { UnionFind }
import ./numbered { NumberedPlan }
import ./order { max_size }

// The steps of `usual`, but with those of `other` in each group where that has strictly fewer. It
// isn't proved that they work, so the caller checks.
pub fn taken(plan: NumberedPlan, usual: [Size], other: [Size]) -> BitSet {
  proved require plan.steps.size <= max_size, plan.are_steps(usual), plan.are_steps(other)
  claim never panics

  (in_usual, in_other) = (BitSet.of(usual), BitSet.of(other))
  disputed = (usual + other).filter(index => in_usual.has(index) != in_other.has(index))
  var chosen = copy in_usual
  for group in groups_of(plan, disputed) {
    if 2 * group.count(index => in_other.has(index)) < group.size {
      chosen.toggle_all(BitSet.of(group))
    }
  }

  chosen
}

fn groups_of(plan: NumberedPlan, steps: [Size]) -> List<List<Size>> {
  proved require plan.steps.size <= max_size, every index in steps { index < plan.steps.size }
  claim never panics

  // For each fact that some of the steps set, one that does.
  var setters = Map<Size, Size>()
  for index in steps {
    invariant every _, setter in setters { setter < max_size }

    for condition in plan.steps[index].makes { setters[condition / 2] = index }
  }

  var groups = UnionFind.new()
  for index in steps {
    for condition in plan.steps[index].needs + plan.steps[index].makes {
      if setters.get(condition / 2) is some(setter) { _ = groups.union(index, setter) }
    }
  }

  var members = Map<Size, List<Size>>()
  for index in steps { members.get_or_insert(groups.find(index), []).push(index) }
  members.values()
}
