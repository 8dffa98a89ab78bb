// Removes the steps that a working sequence can do without.
//
// A step is left out along with each later one that then can't run, and so is each detour. Finding
// the very fewest steps is NP-hard, and this doesn't promise it.

part proofs/needless

import bitset { BitSet }
import ./detours
import ./numbered { NumberedPlan, NumberedStep, negation, opposite, position }

type Direction = forward | backward

pub spec fn shortens(plan: NumberedPlan, shorter: [Size], sequence: [Size]) -> Bool {
  plan.is_carried_out_by(shorter) and is_part_of(shorter, sequence) and shorter.size < sequence.size
}

// Whether one sequence has some of another's steps, in the same order.
pub spec fn is_part_of(part: [Size], whole: [Size]) -> Bool {
  every later, index in part {
    whole.has(index) and every at in 0..later { position(whole, part[at]) < position(whole, index) }
  }
}

pub spec fn is_needed(plan: NumberedPlan, sequence: [Size], at: Int) -> Bool {
  index = sequence.get(at) else return false
  step = plan.steps.get(index) else return false
  step.must_keep or not plan.works(sequence.without(at))
}

// Returns a part of the sequence that still works. That's all of it only if no step can be left
// out.
pub fn remove(plan: NumberedPlan, sequence: [Size]) -> List<Size> {
  proved require plan.is_well_formed(), plan.is_carried_out_by(sequence)
  claim shortens(plan, result, sequence)
    or (result == sequence and every at in 0..sequence.size { is_needed(plan, sequence, at) })
  claim never panics

  // Where a plan does a job in two ways, a sweep drops whichever it meets first. So try both ends.
  backward = remove_from(:backward, plan, sequence)
  if backward.size == sequence.size { return backward }
  forward = remove_from(:forward, plan, sequence)
  with_first_copies(plan, sequence, if forward.size < backward.size { forward } else { backward })
}

// Sweeps the sequence until a whole pass removes nothing.
fn remove_from(direction: Direction, plan: NumberedPlan, sequence: [Size]) -> List<Size> {
  proved require plan.is_well_formed(), plan.is_carried_out_by(sequence)
  claim shortens(plan, result, sequence)
    or (result == sequence and every at in 0..sequence.size { is_needed(plan, sequence, at) })

  var kept = copy sequence
  loop {
    invariant plan.is_carried_out_by(kept), is_part_of(kept, sequence)
    invariant kept == sequence or kept.size < sequence.size
    decreases kept.size

    candidates = match direction {
      :forward => copy kept
      :backward => kept.reversed()
    }

    spec before = kept
    for done, step in candidates {
      invariant kept.size < before.size
        or (kept == before and every at, index in kept {
          if candidates[..done].has(index) { is_needed(plan, kept, at) }
        })

      at = kept.find(step) else continue
      if without(plan, kept, at) is some(shorter) {
        proof part_of_a_part(shorter, kept, sequence)
        kept = shorter
      }
    }

    // Don't wait for the sweeps to settle, since each may only take one step off a long detour.
    if without_detours(plan, kept) is some(shorter) { kept = shorter }

    if kept.size == candidates.size { return kept }
  }
}

// Returns none if it finds no detour.
fn without_detours(plan: NumberedPlan, sequence: [Size]) -> List<Size>? {
  proved require plan.is_well_formed(), plan.is_carried_out_by(sequence)
  claim if result is some(shorter) { shortens(plan, shorter, sequence) }

  found = detours.steps_in(plan, sequence)
  shorter = sequence.filter(index => plan.steps[index].must_keep or not found.has(index))
  if shorter.size < sequence.size and works(plan, shorter) { shorter } else { none }
}

// Leaves out the step at one place, and those that then can't run. Returns none if that would miss
// the goal, or lose a step that has to be kept.
fn without(plan: NumberedPlan, sequence: [Size], skipped: Size) -> List<Size>? {
  proved require plan.is_well_formed(), plan.is_carried_out_by(sequence), skipped < sequence.size
  claim if result is some(shorter) {
    shortens(plan, shorter, sequence)
  } else {
    is_needed(plan, sequence, skipped)
  }

  claim never panics

  var holds = copy plan.start, kept = copy sequence[..skipped]
  for at, index in kept {
    invariant is_state(plan, kept, at, holds)

    apply(plan.steps[index], edit holds)
  }

  spec others = sequence.without(skipped)
  proof begin_alike(plan, kept, sequence, skipped)
  for at in skipped..sequence.size {
    invariant is_state(plan, kept, kept.size, holds),
      every past in 0..kept.size { plan.can_run(kept, past) }
    invariant is_part_of(kept, sequence), every index in kept { position(sequence, index) < at }
    invariant every past in 0..at {
      if plan.steps[sequence[past]].must_keep { kept.has(sequence[past]) }
    }

    invariant kept.size <= max(skipped, at - 1)
    invariant if plan.works(others) { kept == others[..max(skipped, at - 1)] }

    step = plan.steps[sequence[at]]
    if at != skipped and step.needs.all(condition => holds[condition]) {
      apply(step, edit holds)
      spec before = kept
      kept.push(sequence[at])
      proof begin_alike(plan, before, kept, before.size)
    } else if step.must_keep {
      return none
    }
  }

  if plan.goal.all(condition => holds[condition]) { kept } else { none }
}

// A sweep may leave any copy of a repeated step. Where it has left just one, this changes that for
// the first copy that works in its own place in the sequence.
fn with_first_copies(plan: NumberedPlan, sequence: [Size], swept: [Size]) -> List<Size> {
  proved require plan.is_well_formed(),
    plan.is_carried_out_by(sequence),
    shortens(plan, swept, sequence)
  claim shortens(plan, result, sequence)

  repeats = sequence.sorted()
    .group_by(index => plan.steps[index])
    .values()
    .filter(copies => copies.size > 1)
  var kept = copy swept
  loop {
    decreases total(kept)

    // Each change lowers this total, and may clear the way for another.
    before = total(kept)
    for copies in repeats {
      if with_earlier_copy(plan, sequence, kept, copies) is some(changed) { kept = changed }
    }

    if total(kept) >= before { return kept }
  }
}

fn total(indexes: [Size]) -> i128 { indexes.sum(index => i128(index)) }

fn with_earlier_copy(
  plan: NumberedPlan,
  sequence: [Size],
  kept: [Size],
  copies: [Size],
) -> List<Size>? {
  proved require plan.is_well_formed(),
    plan.is_carried_out_by(sequence),
    shortens(plan, kept, sequence)
  claim if result is some(changed) { shortens(plan, changed, sequence) }

  kept_set = BitSet.of(kept)
  [only] = copies.filter(index => kept_set.has(index)) else return none
  if plan.steps[only].must_keep { return none }
  for earlier in copies {
    if earlier >= only { break }
    changed = sequence.filter(index => index == earlier or (index != only and kept_set.has(index)))
    if works(plan, changed) { return changed }
  }

  none
}

fn works(plan: NumberedPlan, sequence: [Size]) -> Bool {
  proved require plan.is_well_formed(), plan.are_steps(sequence)
  claim result == plan.works(sequence)

  var holds = copy plan.start
  for at, index in sequence {
    invariant is_state(plan, sequence, at, holds),
      every past in 0..at { plan.can_run(sequence, past) }

    if not plan.steps[index].needs.all(condition => holds[condition]) { return false }
    apply(plan.steps[index], edit holds)
  }

  plan.goal.all(condition => holds[condition])
}

fn apply(step: NumberedStep, edit holds: [Bool]) {
  proved require every n in step.makes {
    n < holds.size and negation(n) < holds.size and not step.makes.has(negation(n))
  }

  claim every n, is_met in holds {
    is_met == (step.makes.has(n) or ((old holds)[n] and not step.makes.has(negation(n))))
  }

  for condition in step.makes {
    holds[condition] = true
    holds[opposite(condition)] = false
  }
}
