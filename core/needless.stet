// Removes the steps that a working sequence can do without.
//
// A step is left out along with each later one that then can't run, which also catches a detour
// such as putting a tool down and picking it up again. Finding the very fewest steps is NP-hard,
// and this doesn't promise it.

import bitset { BitSet }
import ./numbered { NumberedPlan, NumberedStep, opposite }

type Direction = forward | backward

// Returns a part of the sequence that still works. That's all of it only if no step can be left
// out.
pub fn remove(plan: NumberedPlan, sequence: [Size]) -> List<Size> {
  // Where a plan does a job in two ways, a sweep drops whichever it meets first. So try both ends.
  backward = remove_from(:backward, plan, sequence)
  if backward.size == sequence.size { return backward }
  forward = remove_from(:forward, plan, sequence)
  with_first_copies(plan, sequence, if forward.size < backward.size { forward } else { backward })
}

// Sweeps the sequence until a whole pass removes nothing.
fn remove_from(direction: Direction, plan: NumberedPlan, sequence: [Size]) -> List<Size> {
  var kept = copy sequence
  loop {
    decreases kept.size

    candidates = match direction {
      :forward => copy kept
      :backward => kept.reversed()
    }

    for step in candidates {
      invariant kept.size <= candidates.size

      at = kept.find(step) else continue
      if without(plan, kept, at) is some(shorter) { kept = shorter }
    }

    if kept.size == candidates.size { return kept }
  }
}

// Leaves out the step at one place, and those that then can't run. Returns none if that would miss
// the goal, or lose a step that has to be kept.
fn without(plan: NumberedPlan, sequence: [Size], skipped: Size) -> List<Size>? {
  claim if result is some(shorter) { shorter.size <= sequence.size }

  var holds = copy plan.start, kept = copy sequence[..skipped]
  for index in kept { apply(plan.steps[index], edit holds) }

  for at in skipped..sequence.size {
    step = plan.steps[sequence[at]]
    if at != skipped and step.needs.all(condition => holds[condition]) {
      apply(step, edit holds)
      kept.push(sequence[at])
    } else if step.must_keep {
      return none
    }
  }

  if plan.goal.all(condition => holds[condition]) { kept } else { none }
}

// A sweep may leave any copy of a repeated step. Where it has left just one, this changes that for
// the first copy that works in its own place in the sequence.
fn with_first_copies(plan: NumberedPlan, sequence: [Size], swept: [Size]) -> List<Size> {
  repeats = sequence.sorted()
    .group_by(index => plan.steps[index])
    .values()
    .filter(copies => copies.size > 1)
  var kept = copy swept
  loop {
    decreases kept.sum()

    // Each change lowers this total, and may clear the way for another.
    total = kept.sum()
    for copies in repeats {
      if with_earlier_copy(plan, sequence, kept, copies) is some(changed) { kept = changed }
    }

    if kept.sum() >= total { return kept }
  }
}

fn with_earlier_copy(
  plan: NumberedPlan,
  sequence: [Size],
  kept: [Size],
  copies: [Size],
) -> List<Size>? {
  kept_set = BitSet.of(kept)
  [only] = copies.filter(index => kept_set.has(index)) else return none
  for earlier in copies {
    if earlier >= only { break }
    changed = sequence.filter(index => index == earlier or (index != only and kept_set.has(index)))
    if works(plan, changed) { return changed }
  }

  none
}

fn works(plan: NumberedPlan, sequence: [Size]) -> Bool {
  var holds = copy plan.start
  for index in sequence {
    if not plan.steps[index].needs.all(condition => holds[condition]) { return false }
    apply(plan.steps[index], edit holds)
  }

  plan.goal.all(condition => holds[condition])
}

fn apply(step: NumberedStep, edit holds: [Bool]) {
  for condition in step.makes {
    holds[condition] = true
    holds[opposite(condition)] = false
  }
}
