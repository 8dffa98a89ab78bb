// What it means for a step to be the only source of a condition.

part of idle

// Whether each condition would be false after the first `count` steps, if its source were left out.
spec fn are_sources(plan: NumberedPlan, sequence: [Size], count: Int, sources: [Size?]) -> Bool {
  sources.size == plan.start.size
    and count <= sequence.size
    and every condition, source in sources {
      if source is some(at) {
        at < count and not plan.holds(sequence.without(at), count - 1, condition)
      }
    }
}

// A step becomes the source of what it changes. What it makes again has no one source.
spec fn are_noted(
  step: NumberedStep,
  at: Size,
  holds: [Bool],
  before: [Size?],
  after: [Size?],
) -> Bool {
  before.size == after.size == holds.size and every n, source in after {
    if not step.makes.has(n) {
      source == before[n]
    } else if holds[n] {
      source is none
    } else {
      source == at
    }
  }
}
