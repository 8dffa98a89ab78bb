// Two steps clash if one lists a fact to remove that the other adds or needs.

import bitset { BitSet }
import ../fact_index { FactIndex }
import ../plan { Plan, Step }

// For each step, those that it clashes with.
pub type Clashes { rivals: List<BitSet> }

pub fn Clashes.of(plan: Plan) -> Clashes {
  var removers = FactIndex.new(), users = FactIndex.new()
  for index, step in plan.steps {
    removers.add(index, step.removes)
    users.add(index, step.adds)
    users.add(index, step.needs)
  }

  var clashes = Clashes { rivals: List.filled(plan.steps.size, BitSet.new()) }
  for fact in removers.facts() {
    clashes.add(removers.steps_with(fact), users.steps_with(fact))
    clashes.add(users.steps_with(fact), removers.steps_with(fact))
  }

  clashes
}

fn Clashes.add(edit self, steps: [Size], others: [Size]) {
  gained = BitSet.of(others)
  for step in steps { @rivals[step].add_all(gained) }
}

pub fn Clashes.has(self, one: Int, other: Int) -> Bool {
  @rivals.get(one) is some(steps) and steps.has(other)
}

// Of the facts that two steps clash over, the first in byte order.
pub fn first_fact(one: Step, other: Step) -> Text? {
  (taken_from(one, other) + taken_from(other, one)).min()
}

fn taken_from(user: Step, remover: Step) -> List<Text> {
  remover.removes.filter(fact => user.adds.has(fact) or user.needs.has(fact))
}
