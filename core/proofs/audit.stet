// Why protected links are enough: in any sequence that follows the orderings, a link's condition
// is true just after its supplier, and stays true up to its consumer.

part of audit

spec fn linked(links: [Link], consumer: Consumer, facts: [Text], is_true: Bool) -> Bool {
  every fact in facts {
    any link in links {
      link.consumer == consumer
        and link.condition.fact == fact
        and link.condition.is_true == is_true
    }
  }
}

spec fn all_linked(plan: Plan, loose: LoosePlan) -> Bool {
  linked(loose.links, :goal, plan.goal, true)
    and linked(loose.links, :goal, plan.goal_absent, false)
    and every index in loose.kept {
      plan.steps.get(index) is some(step)
        and linked(loose.links, :step(index), step.needs, true)
        and linked(loose.links, :step(index), step.needs_absent, false)
    }
}

// A sequence that follows each ordering follows each chain of them.
proof fn chain_is_followed(loose: LoosePlan, sequence: List<Int>, from: Int, to: Int) {
  require loose.is_followed_by(sequence)
  claim if promises.leads(loose, from, to) { place(sequence, from) < place(sequence, to) }
  decreases place(loose.kept, to)

  prove every ordering in loose.orderings {
    if place(loose.kept, ordering.before) < place(loose.kept, to)
        and promises.leads(loose, from, ordering.before) {
      place(sequence, from) < place(sequence, ordering.before)
    }
  } by {
    chain_is_followed(loose, sequence, from, ordering.before)
  }
}

// How many steps have run when a link's condition is established, and when it's used.
spec fn supplied_at(sequence: [Int], link: Link) -> Int {
  if link.supplier is :step(index) { place(sequence, index) + 1 } else { 0 }
}

spec fn used_at(sequence: [Int], link: Link) -> Int {
  if link.consumer is :step(index) { place(sequence, index) } else { sequence.size }
}

proof fn stays_true(plan: Plan, sequence: List<Int>, condition: Condition, from: Int, to: Int) {
  require 0 <= from <= to <= sequence.size
  require every index in sequence { 0 <= index < plan.steps.size }
  require plan.holds(sequence, from, condition.fact) == condition.is_true
  require every at in from..to { not undoes(plan, sequence[at], condition) }
  claim plan.holds(sequence, to, condition.fact) == condition.is_true
  decreases to

  if from < to { stays_true(plan, sequence, condition, from, to - 1) }
}

proof fn link_holds(plan: Plan, loose: LoosePlan, chains: Chains, sequence: List<Int>, link: Link) {
  require loose.is_followed_by(sequence), chains.are_of(loose)
  require every index in loose.kept { 0 <= index < plan.steps.size }
  require is_protected(plan, loose.kept, chains, link)
  claim plan.holds(sequence, used_at(sequence, link), link.condition.fact) == link.condition.is_true

  prove every from: Int {
    every to: Int {
      if promises.leads(loose, from, to) { place(sequence, from) < place(sequence, to) }
    }
  } by {
    chain_is_followed(loose, sequence, from, to)
  }

  stays_true(plan, sequence, link.condition, supplied_at(sequence, link), used_at(sequence, link))
}

proof fn protected_links_work(plan: Plan, loose: LoosePlan, chains: Chains, sequence: List<Int>) {
  require loose.is_followed_by(sequence), chains.are_of(loose), all_linked(plan, loose)
  require every link in loose.links { is_protected(plan, loose.kept, chains, link) }
  claim plan.works(sequence)

  prove every link in loose.links {
    plan.holds(sequence, used_at(sequence, link), link.condition.fact) == link.condition.is_true
  } by {
    link_holds(plan, loose, chains, sequence, link)
  }
}
