// Finds an idle step: one that a working sequence can do without, though all the others stay. The
// sweeps aren't proved to miss nothing, and this is.

part proofs/idle

import ../numbered { NumberedPlan, NumberedStep }
import ../sequences { is_needed, is_state, shortens, works }

// Leaves out the first idle step. Returns the whole sequence if there's none.
pub fn remove_one(plan: NumberedPlan, sequence: [Size]) -> List<Size> {
  proved require plan.is_well_formed(), plan.is_carried_out_by(sequence)
  claim shortens(plan, result, sequence)
    or (result == sequence and every at in 0..sequence.size { is_needed(plan, sequence, at) })
  claim never panics

  needed = sole_suppliers(plan, sequence)
  for at, index in sequence {
    if plan.steps[index].must_keep or needed.has(at) { continue }
    others = sequence[..at] + sequence[at + 1..]
    if works(plan, others) { return others }
  }

  sequence
}

// The places of the steps without which some requirement would be unmet.
fn sole_suppliers(plan: NumberedPlan, sequence: [Size]) -> Set<Size> {
  proved require plan.is_well_formed(), plan.are_steps(sequence)
  claim every at in result { is_needed(plan, sequence, at) }
  claim never panics

  var found = Set<Size>(), holds = copy plan.start

  // For each condition, a step without which it wouldn't hold by now, if there's one.
  var sources: List<Size?> = List.filled(plan.start.size, none)
  for at, index in sequence {
    // A condition would be false here without its source, so whatever needs it needs that step.
    invariant is_state(plan, sequence, at, holds), are_sources(plan, sequence, at, sources)
    invariant every place in found { is_needed(plan, sequence, place) }

    step = plan.steps[index]
    found.extend(step.needs.filter_map(condition => sources[condition]))
    note_sources(step, at, holds, edit sources)
    step.apply(edit holds)
  }

  found.extend(plan.goal.filter_map(condition => sources[condition]))
  found
}

fn note_sources(step: NumberedStep, at: Size, holds: [Bool], edit sources: [Size?]) {
  proved require holds.size == sources.size, every n in step.makes { n < holds.size }
  claim are_noted(step, at, holds, old sources, sources)

  for condition in step.makes {
    sources[condition] = if holds[condition] { none } else { at }
  }
}
