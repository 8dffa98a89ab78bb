// Two steps clash if one lists a fact to remove that the other adds or needs.

import bitset { BitSet }
import ../fact_index { FactIndex }
import ../fact_sets { FactSets }
import ../plan { Plan }
import ./rules

// For each step, those that it clashes with.
pub type Clashes { rivals: List<BitSet> }

pub fn Clashes.of(plan: Plan) -> Clashes {
  claim result.are_of(plan)
  claim never panics

  var removers = FactIndex.new(), users = FactIndex.new()
  for index, step in plan.steps {
    invariant every fact: Text {
      every past: Size {
        removers.steps_with(fact).has(past) == (past < index and plan.steps[past].removes.has(fact))
          and users.steps_with(fact).has(past)
            == (past < index
              and (plan.steps[past].adds.has(fact) or plan.steps[past].needs.has(fact)))
      }
    }

    removers.add(index, step.removes)
    users.add(index, step.adds)
    users.add(index, step.needs)
  }

  var clashes = Clashes { rivals: List.filled(plan.steps.size, BitSet.new()) }
  facts = removers.facts()
  for at, fact in facts {
    invariant every one: Size {
      every other: Size {
        clashes.has(one, other) == any done in facts[..at] {
          (removers.steps_with(done).has(one) and users.steps_with(done).has(other))
            or (users.steps_with(done).has(one) and removers.steps_with(done).has(other))
        }
      }
    }

    clashes.add(removers.steps_with(fact), users.steps_with(fact))
    clashes.add(users.steps_with(fact), removers.steps_with(fact))
  }

  clashes
}

fn Clashes.add(edit self, steps: [Size], others: [Size]) {
  proved require every step in steps { step < @rivals.size }
  claim @rivals.size == old @rivals.size
  claim every one: Size {
    every other: Size {
      @has(one, other) == ((old self).has(one, other) or (steps.has(one) and others.has(other)))
    }
  }

  gained = BitSet.of(others)
  for step in steps { @rivals[step].add_all(gained) }
}

pub fn Clashes.has(self, one: Int, other: Int) -> Bool {
  @rivals.get(one) is some(steps) and steps.has(other)
}

pub spec fn Clashes.are_of(self, plan: Plan) -> Bool {
  every one: Int {
    every other: Int { @has(one, other) == rules.clash(plan, one, other) }
  }
}

// Of the facts that two steps clash over, the first in byte order. This only goes through the first
// step's facts, since one large step may hold up thousands of small ones.
pub fn first_fact(plan: Plan, sets: [FactSets], one: Int, other: Int) -> Text {
  proved require fact_sets.are_of(plan, sets), rules.clash(plan, one, other)
  claim never panics

  (step, rival) = (plan.steps[one], sets[other])
  taken = step.removes.filter(fact => rival.adds.has(fact) or rival.needs.has(fact))
  lost = (step.adds + step.needs).filter(fact => rival.removes.has(fact))
  (taken + lost).min() else panic("the steps clash")
}
