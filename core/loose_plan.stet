// A loosened plan: a partial order of steps, with the reasons for it. A step is known by its index
// in the recorded plan.

import ./plan { Condition }

pub type Supplier = start | step(Int)
pub type Consumer = step(Int) | goal

// The supplier establishes a condition, and nothing may undo it until the consumer has used it.
pub data Link { supplier: Supplier, consumer: Consumer, condition: Condition }

// Why one step goes before another. With `supplies`, they're the two ends of the link. With
// `protects`, one of them would undo the link's condition, and so it either goes before the link's
// supplier or waits for its consumer.
pub type Reason = supplies(Link) | protects(Link)

pub fn Reason.link(self) -> read Link {
  match self {
    :supplies(link) | :protects(link) => link
  }
}

// One step has to finish before another starts, for one or more reasons.
pub data Ordering { before: Int, after: Int, reasons: List<Reason> }

pub data LoosePlan {
  // The steps to run, in one of the sequences that the orderings allow.
  kept: List<Int>,
  // The needless steps, in rising order.
  removed: List<Int>,
  // The kept steps in groups, each as early as it can be. A group's steps can run in any order, or
  // at once unless they clash.
  stages: List<List<Int>>,
  // None of these follows from the others. They're listed by the place of `after` in `kept`.
  orderings: List<Ordering>,
  // There's one for each requirement of each kept step, and of the goal.
  links: List<Link>,
  // How many pairs of kept steps have a fixed order, directly or through other steps.
  ordered_pairs: Int,
  // True if no other suppliers and protections would give the kept steps fewer ordered pairs. If
  // it's false, the search ran out of effort before it could tell. The order is safe either way.
  is_loosest: Bool,
}

// Whether this keeps more steps than another answer, or as many with more ordered pairs.
pub spec fn LoosePlan.is_worse_than(self, other: LoosePlan) -> Bool {
  @kept.size > other.kept.size
    or (@kept.size == other.kept.size and @ordered_pairs > other.ordered_pairs)
}

// Whether a sequence runs each kept step once and no other, and follows every ordering.
pub spec fn LoosePlan.is_followed_by(self, sequence: [Int]) -> Bool {
  (every at, step in sequence { @kept.has(step) and place(sequence, step) == at })
    and (every step in @kept { sequence.has(step) })
    and every ordering in @orderings {
      place(sequence, ordering.before) < place(sequence, ordering.after)
    }
}

// Where a step first appears in a sequence.
pub spec fn place(sequence: [Int], step: Int) -> Int { sequence.find(step) else sequence.size }

// Gives each step's `place` in one sequence without a search, as there may be millions to look up.
pub type Places { firsts: Map<Int, Int>, size: Int }

pub fn Places.of(sequence: [Int]) -> Places {
  claim every step: Int { result.get(step) == place(sequence, step) }

  var firsts = Map<Int, Int>()
  for at, step in sequence {
    invariant every other: Int {
      firsts.get(other)
        == if place(sequence, other) < at { some(place(sequence, other)) } else { none }
    }

    if not firsts.has(step) { firsts[step] = at }
  }

  Places { firsts, size: sequence.size }
}

pub fn Places.get(self, step: Int) -> Int { @firsts.get(step) else @size }

// Says whether a sequence runs each kept step once and no other, and follows every ordering.
pub fn LoosePlan.allows(self, sequence: [Int]) -> Bool {
  claim result == @is_followed_by(sequence)

  (kept, places) = (Set.of(@kept), Places.of(sequence))
  for at, step in sequence {
    if not kept.has(step) or places.get(step) != at { return false }
  }

  @kept.all(step => places.get(step) < sequence.size)
    and @orderings.all(ordering => places.get(ordering.before) < places.get(ordering.after))
}
