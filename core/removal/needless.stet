// Removes the steps that a working sequence can do without. Finding the very fewest steps is
// NP-hard, and this doesn't promise it.
//
// These are the ways of choosing steps to remove, in the order that they run:
// 1. Detours (detours.stet) are runs of steps that leave every fact as they found it. They go
//    first, or a sweep could drop the step that did a job and leave a detour to do it again.
// 2. Sweeps (sweeps.stet) leave out one step at a time, along with each later one that then can't
//    run. They find the steps that serve nothing, and the spare ways of doing a job.
// 3. Repairs (repairs.stet) are steps that spoil things and then put them right. A sweep misses one
//    that begins with several unrelated steps, so these take turns with the sweeps.
// 4. First copies (first_copies.stet) take the place of later ones if any steps have gone, since
//    the ways above may leave any copy of a repeated step.
// 5. An idle step (idle.stet) is looked for if 2 and 3 removed nothing. Only this way is proved to
//    miss no single step that could go.
// 6. Shortcuts (shortcuts.stet) are detours that do a job in fewer steps. To find them, 2 to 5 are
//    also run with the detours left in, and ../detour_choice.stet chooses between the answers.
//
// 1 and 6 only apply to the recording. The others run again whenever loosening has moved the steps
// (../turns.stet).

import bitset { BitSet }
import ../numbered { NumberedPlan }
import ../order { max_size }
import ../sequences { is_needed, part_with, shortens }
import ./detours
import ./first_copies
import ./idle
import ./shortcuts
import ./sweeps { Direction }

// Returns a part of the sequence that still works. That's all of it only if no step can be left
// out.
pub fn remove(plan: NumberedPlan, sequence: [Size]) -> List<Size> {
  proved require plan.is_well_formed(), plan.is_carried_out_by(sequence)
  claim shortens(plan, result, sequence)
    or (result == sequence and every at in 0..sequence.size { is_needed(plan, sequence, at) })
  claim never panics

  // Where a plan does a job in two ways, a sweep drops whichever it meets first. So try both ends.
  backward = swept(:backward, plan, sequence) else return idle.remove_one(plan, sequence)
  shorter = if swept(:forward, plan, sequence) is some(forward) and forward.size < backward.size {
    forward
  } else {
    backward
  }

  first_copies.prefer(plan, sequence, shorter)
}

// Like `remove`, but takes the recorded detours out first, so that no sweep can drop a step and
// leave a detour to do its work. Returns none if there are none.
pub fn remove_detours_first(plan: NumberedPlan, recorded: [Size]) -> List<Size>? {
  proved require plan.is_well_formed(), plan.is_carried_out_by(recorded)
  claim if result is some(direct) { shortens(plan, direct, recorded) }
  claim never panics

  rest = try part_with(detours.steps_left(plan, recorded), plan, recorded)
  first_copies.prefer(plan, recorded, remove(plan, rest))
}

// Brings back the detours that are a shorter way to do something than `direct` has. Returns none if
// there are none.
pub fn with_shortcuts(plan: NumberedPlan, recorded: [Size], direct: [Size]) -> List<Size>? {
  proved require plan.is_well_formed(), plan.is_carried_out_by(recorded)
  proved require plan.steps.size <= max_size
  claim if result is some(shorter) { shortens(plan, shorter, recorded) }
  claim never panics

  best = shortcuts.taken(plan, BitSet.of(direct), BitSet.of(remove(plan, recorded)))
  shorter = try part_with(best, plan, recorded)
  if shorter.size < direct.size { first_copies.prefer(plan, recorded, shorter) } else { none }
}

// Returns none if the sweeps remove nothing.
fn swept(direction: Direction, plan: NumberedPlan, sequence: [Size]) -> List<Size>? {
  proved require plan.is_well_formed(), plan.is_carried_out_by(sequence)
  claim if result is some(shorter) { shortens(plan, shorter, sequence) }
  claim never panics

  part_with(sweeps.steps_left(direction, plan, sequence), plan, sequence)
}
