// What ties the states that a sweep works out to the sequences that it tries.

part of needless

// Whether `holds` says which conditions hold once the first `count` steps of a sequence have run.
spec fn is_state(plan: NumberedPlan, sequence: [Size], count: Int, holds: [Bool]) -> Bool {
  holds.size == plan.start.size
    and every condition, is_met in holds { is_met == plan.holds(sequence, count, condition) }
}

// Two sequences that begin with the same steps begin in the same way.
proof fn begin_alike(plan: NumberedPlan, one: [Size], other: [Size], count: Int) {
  require 0 <= count <= one.size, count <= other.size, every at in 0..count { one[at] == other[at] }
  claim every condition: Size {
    plan.holds(one, count, condition) == plan.holds(other, count, condition)
  }

  claim every at in 0..count { plan.can_run(one, at) == plan.can_run(other, at) }
  decreases count

  if count > 0 { begin_alike(plan, one, other, count - 1) }
}

proof fn part_of_a_part(least: [Size], part: [Size], whole: [Size]) {
  require is_part_of(least, part), is_part_of(part, whole)
  claim is_part_of(least, whole)
}
