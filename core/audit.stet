// The last check of a loosened plan. It works from the user's own plan and shares no code with the
// search, so that a mistake in the search can't become a wrong answer.

part proofs/audit

import bitset { BitSet }
import ./chains { Chains }
import ./loose_plan { Consumer, Link, LoosePlan, Ordering, Reason, place }
import ./plan { Condition, Plan, Step }
import ./promises

pub fn lists_each_step_once(plan: Plan, loose: LoosePlan) -> Bool {
  claim result == promises.lists_each_step_once(plan, loose)

  kept = step_set(plan, loose.kept) else return false
  removed = step_set(plan, loose.removed) else return false
  (every index in 0..plan.steps.size { kept.has(index) != removed.has(index) })
    and every at in 1..loose.removed.size { loose.removed[at - 1] < loose.removed[at] }
}

// Returns none if a step is repeated, or doesn't exist.
fn step_set(plan: Plan, steps: [Int]) -> BitSet? {
  claim (result is not none)
    == (steps.all_distinct(index => index)
      and every index in steps { 0 <= index < plan.steps.size })
  claim if result is some(set) {
    every index: Int { set.has(index) == steps.has(index) }
  }

  var seen = BitSet.new()
  for at, step in steps {
    invariant every index: Int { seen.has(index) == steps[..at].has(index) }
    invariant steps[..at].all_distinct(index => index)

    if not (0 <= step < plan.steps.size and seen.add(step)) { return none }
  }

  seen
}

pub fn keeps_what_serves(plan: Plan, loose: LoosePlan) -> Bool {
  claim result == promises.keeps_what_serves(plan, loose)

  (kept, suppliers) = (Set.of(loose.kept), Set.of(loose.links.map(link => link.supplier)))
  every index, step in plan.steps {
    kept.has(index) == (step.must_keep or suppliers.has(:step(index)))
  }
}

pub fn has_no_spare_ordering(loose: LoosePlan, chains: Chains) -> Bool {
  proved require chains.are_of(loose), promises.has_listed_orderings(loose)
  claim result == promises.has_no_spare_ordering(loose)

  // The orderings that lead to one step are listed together, starting here.
  var first: Size = 0
  for at, ordering in loose.orderings {
    invariant first <= at
    invariant every past in 0..first {
      first < at
        and place(loose.kept, loose.orderings[past].after)
          < place(loose.kept, loose.orderings[at - 1].after)
    }

    invariant every past in first..at {
      loose.orderings[past].after == loose.orderings[first].after
    }

    invariant every later in 0..at {
      every past in 0..later {
        loose.orderings[past].after != loose.orderings[later].after
          or are_apart(chains, loose.orderings[past].before, loose.orderings[later].before)
      }
    }

    if ordering.after != loose.orderings[first].after { first = at }
    if any past in first..at {
      not are_apart(chains, loose.orderings[past].before, ordering.before)
    } {
      return false
    }
  }

  true
}

fn are_apart(chains: Chains, one: Int, other: Int) -> Bool {
  one != other and not chains.lead(one, other) and not chains.lead(other, one)
}

pub fn counts_its_pairs(loose: LoosePlan, chains: Chains) -> Bool {
  proved require chains.are_of(loose)
  claim result == (loose.ordered_pairs == promises.ordered_pairs(loose))

  loose.ordered_pairs == loose.kept.sum(to => loose.kept.count(from => chains.lead(from, to)))
}

// Checks that each requirement has a link that no step can cut. That covers every sequence that
// the orderings allow, without trying any.
pub fn is_safe(plan: Plan, loose: LoosePlan, chains: Chains) -> Bool {
  proved require chains.are_of(loose)
  claim if result { loose.is_followed_by(loose.kept) }
  claim if result {
    every sequence: List<Int> {
      if loose.is_followed_by(sequence) { plan.works(sequence) }
    }
  }

  if not loose.allows(loose.kept) or not links_every_need(plan, loose) { return false }
  if not loose.links.all(link => is_protected(plan, loose.kept, chains, link)) { return false }

  prove every sequence: List<Int> {
    if loose.is_followed_by(sequence) { plan.works(sequence) }
  } by {
    protected_links_work(plan, loose, chains, sequence)
  }

  true
}

// Checks that each ordering has a reason, and that each reason is true of the steps that it orders.
pub fn has_true_reasons(plan: Plan, loose: LoosePlan) -> Bool {
  claim if result {
    every ordering in loose.orderings {
      not ordering.reasons.is_empty() and every reason in ordering.reasons {
        loose.links.has(reason.link()) and is_true_reason(plan, ordering, reason)
      }
    }
  }

  links = Set.of(loose.links)
  loose.orderings.all(ordering => {
    not ordering.reasons.is_empty()
      and ordering.reasons.all(
        reason => links.has(reason.link()) and is_true_reason(plan, ordering, reason)
      )
  })
}

pub fn is_true_reason(plan: Plan, ordering: Ordering, reason: Reason) -> Bool {
  is_supplied(plan, reason.link()) and is_wanted(plan, reason.link()) and match reason {
    :supplies(link) =>
      link.supplier == :step(ordering.before) and link.consumer == :step(ordering.after)
    :protects(link) => (link.supplier == :step(ordering.after)
        and undoes(plan, ordering.before, link.condition))
      or (link.consumer == :step(ordering.before) and undoes(plan, ordering.after, link.condition))
  }
}

// The value that a step gives a fact, or none if it leaves the fact alone.
fn effect(plan: Plan, index: Int, fact: Text) -> Bool? {
  step = try plan.steps.get(index)
  if step.adds.has(fact) { true } else if step.removes.has(fact) { false } else { none }
}

fn undoes(plan: Plan, index: Int, condition: Condition) -> Bool {
  effect(plan, index, condition.fact) == some(not condition.is_true)
}

fn is_supplied(plan: Plan, link: Link) -> Bool {
  match link.supplier {
    :start => plan.start.has(link.condition.fact) == link.condition.is_true
    :step(index) => effect(plan, index, link.condition.fact) == some(link.condition.is_true)
  }
}

fn is_wanted(plan: Plan, link: Link) -> Bool {
  Condition { fact, is_true } = link.condition
  match link.consumer {
    :step(index) => plan.steps.get(index) is some(step)
      and if is_true { step.needs.has(fact) } else { step.needs_absent.has(fact) }
    :goal => if is_true { plan.goal.has(fact) } else { plan.goal_absent.has(fact) }
  }
}

fn links_every_need(plan: Plan, loose: LoosePlan) -> Bool {
  claim if result { all_linked(plan, loose) }

  links_needs_of(loose.links, :goal, plan.goal, plan.goal_absent) and loose.kept.all(index => {
    plan.steps.get(index) is some(step)
      and links_needs_of(loose.links, :step(index), step.needs, step.needs_absent)
  })
}

fn links_needs_of(links: [Link], consumer: Consumer, present: [Text], absent: [Text]) -> Bool {
  claim if result {
    linked(links, consumer, present, true) and linked(links, consumer, absent, false)
  }

  own = links.filter(link => link.consumer == consumer)
  present.all(fact => own.any(link => link.condition.fact == fact and link.condition.is_true))
    and absent.all(
      fact => own.any(link => link.condition.fact == fact and not link.condition.is_true)
    )
}

// Whether a link's supplier establishes its condition in time, and no step can then undo it before
// it's used.
fn is_protected(plan: Plan, kept: [Int], chains: Chains, link: Link) -> Bool {
  if link.supplier is :step(supplier) {
    if not kept.has(supplier) { return false }
    if link.consumer is :step(consumer) and not chains.lead(supplier, consumer) { return false }
  }

  is_supplied(plan, link)
    and kept.all(
      index => is_outside(chains, link, index) or not undoes(plan, index, link.condition)
    )
}

// Whether a step's effects can never fall between the two ends of a link.
fn is_outside(chains: Chains, link: Link, index: Int) -> Bool {
  (link.supplier is :step(supplier) and chains.lead(index, supplier))
    or (link.consumer is :step(consumer) and (index == consumer or chains.lead(consumer, index)))
}
