// Runs a sequence of a numbered plan's steps, and says how a shorter one relates to it.

import bitset { BitSet }
import ./numbered { NumberedPlan, position }

pub fn works(plan: NumberedPlan, sequence: [Size]) -> Bool {
  proved require plan.is_well_formed(), plan.are_steps(sequence)
  claim result == plan.works(sequence)

  var holds = copy plan.start
  for at, index in sequence {
    invariant is_state(plan, sequence, at, holds),
      every past in 0..at { plan.can_run(sequence, past) }

    if not plan.steps[index].needs.all(condition => holds[condition]) { return false }
    plan.steps[index].apply(edit holds)
  }

  plan.goal.all(condition => holds[condition])
}

// The part of a sequence that has just these steps, or none unless that's shorter and still works.
pub fn part_with(left: BitSet, plan: NumberedPlan, sequence: [Size]) -> List<Size>? {
  proved require plan.is_well_formed(), plan.is_carried_out_by(sequence)
  claim if result is some(shorter) { shortens(plan, shorter, sequence) }
  claim if result is some(shorter) {
    every index in shorter { left.has(index) or plan.steps[index].must_keep }
  }

  claim never panics

  shorter = sequence.filter(index => plan.steps[index].must_keep or left.has(index))
  if shorter.size < sequence.size and works(plan, shorter) { shorter } else { none }
}

// Whether `holds` says which conditions hold once the first `count` steps of a sequence have run.
pub spec fn is_state(plan: NumberedPlan, sequence: [Size], count: Int, holds: [Bool]) -> Bool {
  holds.size == plan.start.size
    and every condition, is_met in holds { is_met == plan.holds(sequence, count, condition) }
}

pub spec fn shortens(plan: NumberedPlan, shorter: [Size], sequence: [Size]) -> Bool {
  plan.is_carried_out_by(shorter) and is_part_of(shorter, sequence) and shorter.size < sequence.size
}

// Whether one sequence has some of another's steps, in the same order.
pub spec fn is_part_of(part: [Size], whole: [Size]) -> Bool {
  every later, index in part {
    whole.has(index) and every at in 0..later { position(whole, part[at]) < position(whole, index) }
  }
}

pub spec fn is_needed(plan: NumberedPlan, sequence: [Size], at: Int) -> Bool {
  index = sequence.get(at) else return false
  step = plan.steps.get(index) else return false
  step.must_keep or not plan.works(sequence.without(at))
}
