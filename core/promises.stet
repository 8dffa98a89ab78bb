// What `partial_order` promises of its result. None of this runs: audit.stet has the checks, and
// proves that each is true exactly when its promise is kept.

import ./loose_plan { LoosePlan }
import ./plan { Plan }

// Each recorded step is either kept or removed, and is listed just once.
pub spec fn lists_each_step_once(plan: Plan, loose: LoosePlan) -> Bool {
  (every index in 0..plan.steps.size { loose.kept.has(index) != loose.removed.has(index) })
    and (every index in loose.kept { 0 <= index < plan.steps.size })
    and (every index in loose.removed { 0 <= index < plan.steps.size })
    and loose.kept.all_distinct(index => index)
    and every at in 1..loose.removed.size { loose.removed[at - 1] < loose.removed[at] }
}

// A step is kept exactly when it has `must_keep`, or supplies a link.
pub spec fn keeps_what_serves(plan: Plan, loose: LoosePlan) -> Bool {
  every index, step in plan.steps {
    loose.kept.has(index)
      == (step.must_keep or any link in loose.links { link.supplier == :step(index) })
  }
}
