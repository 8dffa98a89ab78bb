// The sequence that was recorded, and the rule that its suppliers stand.

import bitset { BitSet }
import ./numbered { NumberedPlan }
import ./order { max_size }
import ./problem { Problem }
import ./search { Found }
import ./sequences { part_with }

pub fn of(plan: NumberedPlan) -> List<Size> {
  claim is_recording(plan, result)

  List.filled_by(plan.steps.size, index => Size(index))
}

// Removing steps opens the way to other suppliers. Given a search that has just begun on the steps
// that are left, this goes back to the recorded suppliers unless its own are strictly looser. A
// search only ever finds fewer pairs, so that stays true however far it goes.
pub fn restore_suppliers(
  plan: NumberedPlan,
  take problem: Problem,
  take found: Found,
) -> (Problem, Found) {
  proved require works_as_recorded(plan), problem.is_of(plan), problem.is_solved_by(found.solution)
  claim result.0.is_of(plan), result.0.is_solved_by(result.1.solution)
  claim result.0.sequence.size <= (old problem).sequence.size
  claim never panics

  all = of(plan)
  if part_with(BitSet.of(problem.sequence), plan, all) is some(part) {
    proof pigeonhole(part, index => index, problem.sequence)
    recorded = Problem.new(plan, all).narrowed(plan, part, :last_changers)
    as_recorded = search.begin(recorded, found.round.next_window)
    if as_recorded.solution.order.pairs <= found.solution.order.pairs {
      return (recorded, as_recorded)
    }
  }

  (problem, found)
}

pub spec fn works_as_recorded(plan: NumberedPlan) -> Bool {
  plan.is_well_formed()
    and plan.names_each_fact()
    and plan.steps.size + 2 <= max_size
    and every recorded: List<Size> {
      if is_recording(plan, recorded) { plan.is_carried_out_by(recorded) }
    }
}

pub spec fn is_recording(plan: NumberedPlan, sequence: [Size]) -> Bool {
  sequence.size == plan.steps.size and every at, index in sequence { index == at }
}
