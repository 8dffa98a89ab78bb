// What `partial_order` promises of its result. None of this runs: audit.stet has the checks, and
// proves that each is true exactly when its promise is kept.

import ./loose_plan { LoosePlan, place }
import ./plan { Plan }

// Each recorded step is either kept or removed, and is listed just once.
pub spec fn lists_each_step_once(plan: Plan, loose: LoosePlan) -> Bool {
  (every index in 0..plan.steps.size { loose.kept.has(index) != loose.removed.has(index) })
    and (every index in loose.kept { 0 <= index < plan.steps.size })
    and (every index in loose.removed { 0 <= index < plan.steps.size })
    and loose.kept.all_distinct(index => index)
    and every at in 1..loose.removed.size { loose.removed[at - 1] < loose.removed[at] }
}

// A step is kept exactly when it has `must_keep`, or supplies a link.
pub spec fn keeps_what_serves(plan: Plan, loose: LoosePlan) -> Bool {
  every index, step in plan.steps {
    loose.kept.has(index)
      == (step.must_keep or any link in loose.links { link.supplier == :step(index) })
  }
}

// Each ordering is between two kept steps, and goes forward in `kept`. They're listed by where they
// lead.
pub spec fn has_listed_orderings(loose: LoosePlan) -> Bool {
  (every ordering in loose.orderings {
    place(loose.kept, ordering.before) < place(loose.kept, ordering.after) < loose.kept.size
  })
    and every at in 1..loose.orderings.size {
      place(loose.kept, loose.orderings[at - 1].after)
        <= place(loose.kept, loose.orderings[at].after)
    }
}

// Whether a chain of one or more orderings leads from one step to another. Orderings go forward in
// `kept`, and saying so here makes the recursion end.
pub spec fn leads(loose: LoosePlan, from: Int, to: Int) -> Bool {
  decreases place(loose.kept, to)

  any ordering in loose.orderings {
    ordering.after == to
      and place(loose.kept, ordering.before) < place(loose.kept, to)
      and (ordering.before == from or leads(loose, from, ordering.before))
  }
}

// No ordering repeats another, or follows from a chain of others.
pub spec fn has_no_spare_ordering(loose: LoosePlan) -> Bool {
  every at, ordering in loose.orderings {
    every other_at, other in loose.orderings {
      if other_at != at and other.after == ordering.after {
        other.before != ordering.before and not leads(loose, ordering.before, other.before)
      }
    }
  }
}

pub spec fn ordered_pairs(loose: LoosePlan) -> Int {
  loose.kept.sum(to => loose.kept.count(from => leads(loose, from, to)))
}
