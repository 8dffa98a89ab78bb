// Removing steps may leave any copy of one that was recorded several times. This prefers the first.

import bitset { BitSet }
import ../numbered { NumberedPlan, NumberedStep }
import ../sequences { shortens, works }

// Where `shorter` has just one copy of a repeated step, this changes that for the first copy that
// works in its own place in the sequence.
pub fn prefer(plan: NumberedPlan, sequence: [Size], shorter: [Size]) -> List<Size> {
  proved require plan.is_well_formed(),
    plan.is_carried_out_by(sequence),
    shortens(plan, shorter, sequence)
  claim shortens(plan, result, sequence)

  repeats = sequence.sorted()
    .group_by(index => in_standard_form(plan.steps[index]))
    .values()
    .filter(copies => copies.size > 1)
  var kept = copy shorter
  loop {
    decreases total(kept)

    // Each change lowers this total, and may clear the way for another.
    before = total(kept)
    for copies in repeats {
      if with_earlier_copy(plan, sequence, kept, copies) is some(changed) { kept = changed }
    }

    if total(kept) >= before { return kept }
  }
}

// Copies may list their facts in any order.
fn in_standard_form(step: NumberedStep) -> NumberedStep {
  NumberedStep { ..step, needs: step.needs.sorted(), makes: step.makes.sorted() }
}

fn total(indexes: [Size]) -> i128 { indexes.sum(index => i128(index)) }

fn with_earlier_copy(
  plan: NumberedPlan,
  sequence: [Size],
  kept: [Size],
  copies: [Size],
) -> List<Size>? {
  proved require plan.is_well_formed(),
    plan.is_carried_out_by(sequence),
    shortens(plan, kept, sequence)
  claim if result is some(changed) { shortens(plan, changed, sequence) }

  kept_set = BitSet.of(kept)
  [only] = copies.filter(index => kept_set.has(index)) else return none
  if plan.steps[only].must_keep { return none }
  for earlier in copies {
    if earlier >= only { break }
    changed = sequence.filter(index => index == earlier or (index != only and kept_set.has(index)))
    if works(plan, changed) { return changed }
  }

  none
}
