// What `partial_order` promises of its result. None of this runs: audit.stet has the checks, and
// proves that each is true exactly when its promise is kept.

part proofs/promises

import ./loose_plan { Consumer, Link, LoosePlan, Reason, Supplier, place }
import ./plan { Condition, Plan }

// The package's other claims about its result all follow from these.
pub spec fn are_kept(plan: Plan, loose: LoosePlan) -> Bool {
  lists_each_step_once(plan, loose)
    and keeps_what_serves(plan, loose)
    and has_listed_orderings(loose)
    and has_no_spare_ordering(loose)
    and loose.ordered_pairs == ordered_pairs(loose)
    and has_one_link_each(plan, loose)
    and (every link in loose.links { is_protected(plan, loose, link) })
    and has_true_reasons(plan, loose)
    and has_earliest_stages(loose)
}

// Each recorded step is either kept or removed, and is listed just once.
pub spec fn lists_each_step_once(plan: Plan, loose: LoosePlan) -> Bool {
  (every index in 0..plan.steps.size { loose.kept.has(index) != loose.removed.has(index) })
    and (every index in loose.kept { 0 <= index < plan.steps.size })
    and (every index in loose.removed { 0 <= index < plan.steps.size })
    and loose.kept.all_distinct(index => index)
    and every at in 1..loose.removed.size { loose.removed[at - 1] < loose.removed[at] }
}

// A step is kept exactly when it has `must_keep`, or supplies a link.
pub spec fn keeps_what_serves(plan: Plan, loose: LoosePlan) -> Bool {
  every index, step in plan.steps {
    loose.kept.has(index)
      == (step.must_keep or any link in loose.links { link.supplier == :step(index) })
  }
}

// Each ordering is between two kept steps, and goes forward in `kept`. They're listed by where they
// lead.
pub spec fn has_listed_orderings(loose: LoosePlan) -> Bool {
  (every ordering in loose.orderings {
    place(loose.kept, ordering.before) < place(loose.kept, ordering.after) < loose.kept.size
  })
    and every at in 1..loose.orderings.size {
      place(loose.kept, loose.orderings[at - 1].after)
        <= place(loose.kept, loose.orderings[at].after)
    }
}

// Whether a chain of one or more orderings leads from one step to another. Orderings go forward in
// `kept`, and saying so here makes the recursion end.
pub spec fn leads(loose: LoosePlan, from: Int, to: Int) -> Bool {
  decreases place(loose.kept, to)

  any ordering in loose.orderings {
    ordering.after == to
      and place(loose.kept, ordering.before) < place(loose.kept, to)
      and (ordering.before == from or leads(loose, from, ordering.before))
  }
}

// No ordering repeats another, or follows from a chain of others.
pub spec fn has_no_spare_ordering(loose: LoosePlan) -> Bool {
  every at, ordering in loose.orderings {
    every other_at, other in loose.orderings {
      if other_at != at and other.after == ordering.after {
        other.before != ordering.before and not leads(loose, ordering.before, other.before)
      }
    }
  }
}

pub spec fn ordered_pairs(loose: LoosePlan) -> Int {
  loose.kept.sum(to => loose.kept.count(from => leads(loose, from, to)))
}

// Whether a step leaves a fact with this value, whatever it had before.
pub spec fn sets(plan: Plan, index: Int, fact: Text, is_true: Bool) -> Bool {
  step = plan.steps.get(index) else return false
  if is_true { step.adds.has(fact) } else { step.removes.has(fact) and not step.adds.has(fact) }
}

pub spec fn undoes(plan: Plan, index: Int, condition: Condition) -> Bool {
  sets(plan, index, condition.fact, not condition.is_true)
}

pub spec fn supplies(plan: Plan, supplier: Supplier, condition: Condition) -> Bool {
  match supplier {
    :start => plan.start.has(condition.fact) == condition.is_true
    :step(index) => sets(plan, index, condition.fact, condition.is_true)
  }
}

// Whether the goal or a kept step has this requirement.
pub spec fn requires(
  plan: Plan,
  loose: LoosePlan,
  consumer: Consumer,
  condition: Condition,
) -> Bool {
  match consumer {
    :step(index) => loose.kept.has(index)
      and plan.steps.get(index) is some(step)
      and condition.is_among(step.needs, step.needs_absent)
    :goal => condition.is_among(plan.goal, plan.goal_absent)
  }
}

// Each requirement has exactly one link, and there are no other links.
pub spec fn has_one_link_each(plan: Plan, loose: LoosePlan) -> Bool {
  loose.links.all_distinct(link => (link.consumer, link.condition)) and every consumer: Consumer {
    every condition: Condition {
      requires(plan, loose, consumer, condition)
        == any link in loose.links { link.consumer == consumer and link.condition == condition }
    }
  }
}

// A link's supplier establishes its condition in time, and no kept step can then undo it before
// it's used.
pub spec fn is_protected(plan: Plan, loose: LoosePlan, link: Link) -> Bool {
  if link.supplier is :step(supplier) {
    if not loose.kept.has(supplier) { return false }
    if link.consumer is :step(consumer) and not leads(loose, supplier, consumer) { return false }
  }

  supplies(plan, link.supplier, link.condition) and every index in loose.kept {
    if undoes(plan, index, link.condition) { is_outside(loose, link, index) }
  }
}

// Whether a step's effects can never fall between the two ends of a link.
pub spec fn is_outside(loose: LoosePlan, link: Link, index: Int) -> Bool {
  (link.supplier is :step(supplier) and leads(loose, index, supplier))
    or (link.consumer is :step(consumer) and (index == consumer or leads(loose, consumer, index)))
}

// Whether, in one sequence, a link's condition is true from when it's supplied until it's used.
pub spec fn lasts(plan: Plan, sequence: [Int], link: Link) -> Bool {
  supplied_at(sequence, link) <= used_at(sequence, link)
    and every count in supplied_at(sequence, link)..=used_at(sequence, link) {
      plan.holds(sequence, count, link.condition.fact) == link.condition.is_true
    }
}

// How many steps have run when a link's condition is established, and when it's used.
spec fn supplied_at(sequence: [Int], link: Link) -> Int {
  if link.supplier is :step(index) { place(sequence, index) + 1 } else { 0 }
}

spec fn used_at(sequence: [Int], link: Link) -> Int {
  if link.consumer is :step(index) { place(sequence, index) } else { sequence.size }
}

// Each ordering has a reason. Each reason cites one of the result's links, and is true of the steps
// that it orders.
pub spec fn has_true_reasons(plan: Plan, loose: LoosePlan) -> Bool {
  every ordering in loose.orderings {
    not ordering.reasons.is_empty() and every reason in ordering.reasons {
      is_true_reason(plan, loose.links, ordering.before, ordering.after, reason)
    }
  }
}

pub spec fn is_true_reason(
  plan: Plan,
  links: [Link],
  before: Int,
  after: Int,
  reason: Reason,
) -> Bool {
  match reason {
    :supplies(link) => links.has(link) and is_from(link, before) and is_to(link, after)
    :protects(link) => links.has(link)
      and ((is_from(link, after) and undoes(plan, before, link.condition))
        or (is_to(link, before) and undoes(plan, after, link.condition)))
  }
}

spec fn is_from(link: Link, step: Int) -> Bool { link.supplier is :step(index) and index == step }

spec fn is_to(link: Link, step: Int) -> Bool { link.consumer is :step(index) and index == step }

// The first stage that has a step.
pub spec fn stage_of(loose: LoosePlan, step: Int) -> Int {
  loose.stages.find_where(stage => stage.has(step)) else loose.stages.size
}

// The stages divide up `kept`, and each step is in the one just after the last that it waits for.
pub spec fn has_earliest_stages(loose: LoosePlan) -> Bool {
  loose.stages.flat_map(stage => stage) == loose.kept
    and (every stage in loose.stages { not stage.is_empty() })
    and (every ordering in loose.orderings {
      stage_of(loose, ordering.before) < stage_of(loose, ordering.after)
    })
    and every step in loose.kept {
      stage_of(loose, step) == 0 or any ordering in loose.orderings {
        ordering.after == step and stage_of(loose, ordering.before) + 1 == stage_of(loose, step)
      }
    }
}

// No step of the stage waits for another, supplies another, or undoes what another needs.
pub spec fn can_run_together(plan: Plan, loose: LoosePlan, stage: [Int]) -> Bool {
  every one in stage {
    every other in stage {
      not leads(loose, one, other)
        and (every link in loose.links { not (is_from(link, one) and is_to(link, other)) })
        and (one == other or not spoils(plan, one, other))
    }
  }
}

// Whether one step undoes something that another needs.
pub spec fn spoils(plan: Plan, one: Int, other: Int) -> Bool {
  step = plan.steps.get(other) else return false
  (any fact in step.needs { sets(plan, one, fact, false) })
    or any fact in step.needs_absent { sets(plan, one, fact, true) }
}

// Whether a sequence runs the stages in turn, with each one's steps in any order.
pub spec fn goes_by_stages(loose: LoosePlan, sequence: [Int]) -> Bool {
  is_permutation(sequence, loose.stages.flat_map(stage => stage))
    and every later, step in sequence {
      every at in 0..later { stage_of(loose, sequence[at]) <= stage_of(loose, step) }
    }
}
