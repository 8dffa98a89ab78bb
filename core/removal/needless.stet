// Removes the steps that a working sequence can do without. Finding the very fewest steps is
// NP-hard, and this doesn't promise it.
//
// These are the ways of choosing steps to remove, in the order that they run:
// 1. Detours (detours.stet) are runs of steps that leave every fact as they found it. They go
//    first, or a sweep could drop the step that did a job and leave a detour to do it again.
// 2. Sweeps (sweeps.stet) leave out one step at a time, along with each later one that then can't
//    run. They find the steps that serve nothing, and the spare ways of doing a job.
// 3. Repairs (repairs.stet) are steps that spoil things and then put them right. A sweep misses one
//    that begins with several unrelated steps, so these take turns with the sweeps.
// 4. If those removed anything, a repeated step is changed for its first copy, since they may have
//    left any copy.
// 5. If they removed nothing, each step is tried alone in case it's idle. This is the only way
//    that's proved to miss nothing.
// 6. Shortcuts (shortcuts.stet) are detours that do a job in fewer steps. To find them, 2 to 5 are
//    also run with the detours left in, and the two answers are compared.
//
// 1 and 6 only apply to the recording. The others run again whenever loosening has moved the steps
// (turns.stet).

part proofs/needless

import bitset { BitSet }
import ../numbered { NumberedPlan, NumberedStep, position }
import ../order { max_size }
import ./detours
import ./shortcuts
import ./sweeps { Direction }

pub spec fn shortens(plan: NumberedPlan, shorter: [Size], sequence: [Size]) -> Bool {
  plan.is_carried_out_by(shorter) and is_part_of(shorter, sequence) and shorter.size < sequence.size
}

// Whether one sequence has some of another's steps, in the same order.
pub spec fn is_part_of(part: [Size], whole: [Size]) -> Bool {
  every later, index in part {
    whole.has(index) and every at in 0..later { position(whole, part[at]) < position(whole, index) }
  }
}

pub spec fn is_needed(plan: NumberedPlan, sequence: [Size], at: Int) -> Bool {
  index = sequence.get(at) else return false
  step = plan.steps.get(index) else return false
  step.must_keep or not plan.works(sequence.without(at))
}

// Returns a part of the sequence that still works. That's all of it only if no step can be left
// out.
pub fn remove(plan: NumberedPlan, sequence: [Size]) -> List<Size> {
  proved require plan.is_well_formed(), plan.is_carried_out_by(sequence)
  claim shortens(plan, result, sequence)
    or (result == sequence and every at in 0..sequence.size { is_needed(plan, sequence, at) })
  claim never panics

  // Where a plan does a job in two ways, a sweep drops whichever it meets first. So try both ends.
  backward = swept(:backward, plan, sequence) else return without_an_idle_step(plan, sequence)
  shorter = if swept(:forward, plan, sequence) is some(forward) and forward.size < backward.size {
    forward
  } else {
    backward
  }

  with_first_copies(plan, sequence, shorter)
}

// Like `remove`, but takes the recorded detours out first, so that no sweep can drop a step and
// leave a detour to do its work. Returns none if there are none.
pub fn remove_detours_first(plan: NumberedPlan, recorded: [Size]) -> List<Size>? {
  proved require plan.is_well_formed(), plan.is_carried_out_by(recorded)
  claim if result is some(direct) { shortens(plan, direct, recorded) }
  claim never panics

  rest = try part_with(detours.steps_left(plan, recorded), plan, recorded)
  with_first_copies(plan, recorded, remove(plan, rest))
}

// Brings back the detours that are a shorter way to do something than `direct` has. Returns none if
// there are none.
pub fn with_shortcuts(plan: NumberedPlan, recorded: [Size], direct: [Size]) -> List<Size>? {
  proved require plan.is_well_formed(), plan.is_carried_out_by(recorded)
  proved require plan.steps.size <= max_size
  claim if result is some(shorter) { shortens(plan, shorter, recorded) }
  claim never panics

  best = shortcuts.taken(plan, BitSet.of(direct), BitSet.of(remove(plan, recorded)))
  shorter = try part_with(best, plan, recorded)
  if shorter.size < direct.size { with_first_copies(plan, recorded, shorter) } else { none }
}

// Returns none if the sweeps remove nothing.
fn swept(direction: Direction, plan: NumberedPlan, sequence: [Size]) -> List<Size>? {
  proved require plan.is_well_formed(), plan.is_carried_out_by(sequence)
  claim if result is some(shorter) { shortens(plan, shorter, sequence) }
  claim never panics

  part_with(sweeps.steps_left(direction, plan, sequence), plan, sequence)
}

// The part of a sequence that has just these steps, or none unless that's shorter and still works.
pub fn part_with(left: BitSet, plan: NumberedPlan, sequence: [Size]) -> List<Size>? {
  proved require plan.is_well_formed(), plan.is_carried_out_by(sequence)
  claim if result is some(shorter) { shortens(plan, shorter, sequence) }
  claim if result is some(shorter) {
    every index in shorter { left.has(index) or plan.steps[index].must_keep }
  }

  claim never panics

  shorter = sequence.filter(index => plan.steps[index].must_keep or left.has(index))
  if shorter.size < sequence.size and works(plan, shorter) { shorter } else { none }
}

// The sweeps aren't proved to miss nothing, so this makes sure that no one step can be left out.
fn without_an_idle_step(plan: NumberedPlan, sequence: [Size]) -> List<Size> {
  proved require plan.is_well_formed(), plan.is_carried_out_by(sequence)
  claim shortens(plan, result, sequence)
    or (result == sequence and every at in 0..sequence.size { is_needed(plan, sequence, at) })
  claim never panics

  needed = sole_suppliers(plan, sequence)
  for at, index in sequence {
    if plan.steps[index].must_keep or needed.has(at) { continue }
    others = sequence[..at] + sequence[at + 1..]
    if works(plan, others) { return others }
  }

  sequence
}

// The places of the steps without which some requirement would be unmet.
fn sole_suppliers(plan: NumberedPlan, sequence: [Size]) -> Set<Size> {
  proved require plan.is_well_formed(), plan.are_steps(sequence)
  claim every at in result { is_needed(plan, sequence, at) }
  claim never panics

  var found = Set<Size>(), holds = copy plan.start

  // For each condition, a step without which it wouldn't hold by now, if there's one.
  var sources: List<Size?> = List.filled(plan.start.size, none)
  for at, index in sequence {
    // A condition would be false here without its source, so whatever needs it needs that step.
    invariant is_state(plan, sequence, at, holds), are_sources(plan, sequence, at, sources)
    invariant every place in found { is_needed(plan, sequence, place) }

    step = plan.steps[index]
    found.extend(step.needs.filter_map(condition => sources[condition]))
    spec before = sources
    note_sources(step, at, holds, edit sources)
    proof sources_move_on(plan, sequence, at, holds, before, sources)
    step.apply(edit holds)
  }

  found.extend(plan.goal.filter_map(condition => sources[condition]))
  found
}

fn note_sources(step: NumberedStep, at: Size, holds: [Bool], edit sources: [Size?]) {
  proved require holds.size == sources.size, every n in step.makes { n < holds.size }
  claim are_noted(step, at, holds, old sources, sources)

  for condition in step.makes {
    sources[condition] = if holds[condition] { none } else { at }
  }
}

// A sweep may leave any copy of a repeated step. Where it has left just one, this changes that for
// the first copy that works in its own place in the sequence.
fn with_first_copies(plan: NumberedPlan, sequence: [Size], swept: [Size]) -> List<Size> {
  proved require plan.is_well_formed(),
    plan.is_carried_out_by(sequence),
    shortens(plan, swept, sequence)
  claim shortens(plan, result, sequence)

  repeats = sequence.sorted()
    .group_by(index => in_standard_form(plan.steps[index]))
    .values()
    .filter(copies => copies.size > 1)
  var kept = copy swept
  loop {
    decreases total(kept)

    // Each change lowers this total, and may clear the way for another.
    before = total(kept)
    for copies in repeats {
      if with_earlier_copy(plan, sequence, kept, copies) is some(changed) { kept = changed }
    }

    if total(kept) >= before { return kept }
  }
}

// Copies may list their facts in any order.
fn in_standard_form(step: NumberedStep) -> NumberedStep {
  NumberedStep { ..step, needs: step.needs.sorted(), makes: step.makes.sorted() }
}

fn total(indexes: [Size]) -> i128 { indexes.sum(index => i128(index)) }

fn with_earlier_copy(
  plan: NumberedPlan,
  sequence: [Size],
  kept: [Size],
  copies: [Size],
) -> List<Size>? {
  proved require plan.is_well_formed(),
    plan.is_carried_out_by(sequence),
    shortens(plan, kept, sequence)
  claim if result is some(changed) { shortens(plan, changed, sequence) }

  kept_set = BitSet.of(kept)
  [only] = copies.filter(index => kept_set.has(index)) else return none
  if plan.steps[only].must_keep { return none }
  for earlier in copies {
    if earlier >= only { break }
    changed = sequence.filter(index => index == earlier or (index != only and kept_set.has(index)))
    if works(plan, changed) { return changed }
  }

  none
}

fn works(plan: NumberedPlan, sequence: [Size]) -> Bool {
  proved require plan.is_well_formed(), plan.are_steps(sequence)
  claim result == plan.works(sequence)

  var holds = copy plan.start
  for at, index in sequence {
    invariant is_state(plan, sequence, at, holds),
      every past in 0..at { plan.can_run(sequence, past) }

    if not plan.steps[index].needs.all(condition => holds[condition]) { return false }
    plan.steps[index].apply(edit holds)
  }

  plan.goal.all(condition => holds[condition])
}
