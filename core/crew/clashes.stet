// Two steps clash if one lists a fact to remove that the other adds or needs.

import bitset { BitSet }
import ../fact_index { FactIndex }
import ../plan { Plan }

// For each step, those that it clashes with.
pub type Clashes { rivals: List<BitSet> }

pub fn Clashes.of(plan: Plan) -> Clashes {
  var removers = FactIndex.new(), users = FactIndex.new()
  for index, step in plan.steps {
    removers.add(index, step.removes)
    users.add(index, step.adds)
    users.add(index, step.needs)
  }

  var clashes = Clashes { rivals: List.filled(plan.steps.size, BitSet.new()) }
  for fact in removers.facts() {
    clashes.add(removers.steps_with(fact), users.steps_with(fact))
    clashes.add(users.steps_with(fact), removers.steps_with(fact))
  }

  clashes
}

fn Clashes.add(edit self, steps: [Size], others: [Size]) {
  gained = BitSet.of(others)
  for step in steps { @rivals[step].add_all(gained) }
}

pub fn Clashes.has(self, one: Int, other: Int) -> Bool {
  @rivals.get(one) is some(steps) and steps.has(other)
}
