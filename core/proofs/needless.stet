// What ties the states that a sweep works out to the sequences that it tries.

part of needless

// Whether `holds` says which conditions hold once the first `count` steps of a sequence have run.
spec fn is_state(plan: NumberedPlan, sequence: [Size], count: Int, holds: [Bool]) -> Bool {
  holds.size == plan.start.size
    and every condition, is_met in holds { is_met == plan.holds(sequence, count, condition) }
}

// Two sequences that begin with the same steps begin in the same way.
proof fn begin_alike(plan: NumberedPlan, one: [Size], other: [Size], count: Int) {
  require 0 <= count <= one.size, count <= other.size, every at in 0..count { one[at] == other[at] }
  claim every condition: Size {
    plan.holds(one, count, condition) == plan.holds(other, count, condition)
  }

  claim every at in 0..count { plan.can_run(one, at) == plan.can_run(other, at) }
  decreases count

  if count > 0 { begin_alike(plan, one, other, count - 1) }
}

// Whether each condition would be false after the first `count` steps, if its source were left out.
spec fn are_sources(plan: NumberedPlan, sequence: [Size], count: Int, sources: [Size?]) -> Bool {
  sources.size == plan.start.size
    and count <= sequence.size
    and every condition, source in sources {
      if source is some(at) {
        at < count and not plan.holds(sequence.without(at), count - 1, condition)
      }
    }
}

// A step becomes the source of what it changes. What it makes again has no one source.
spec fn are_noted(
  step: NumberedStep,
  at: Size,
  holds: [Bool],
  before: [Size?],
  after: [Size?],
) -> Bool {
  before.size == after.size == holds.size and every n, source in after {
    if not step.makes.has(n) {
      source == before[n]
    } else if holds[n] {
      source is none
    } else {
      source == at
    }
  }
}

proof fn sources_move_on(
  plan: NumberedPlan,
  sequence: [Size],
  at: Size,
  holds: [Bool],
  before: [Size?],
  after: [Size?],
) {
  require plan.are_steps(sequence), at < sequence.size, is_state(plan, sequence, at, holds)
  require are_sources(plan, sequence, at, before)
  require are_noted(plan.steps[sequence[at]], at, holds, before, after)
  claim are_sources(plan, sequence, at + 1, after)

  begin_alike(plan, sequence, sequence.without(at), at)
}

// The goal comes after the last step.
proof fn sources_are_needed(plan: NumberedPlan, sequence: [Size], at: Size, sources: [Size?]) {
  require plan.is_well_formed(), plan.are_steps(sequence), are_sources(plan, sequence, at, sources)

  spec needs = if at < sequence.size { plan.steps[sequence[at]].needs } else { plan.goal }
  claim every condition in needs {
    if sources[condition] is some(place) { is_needed(plan, sequence, place) }
  }
}
