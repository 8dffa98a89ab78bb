// How long the work has to take, however it's timetabled.

import ../loose_plan { LoosePlan }
import ../plan { Plan }

// A kept step's tail is its duration plus the longest tail of any step that's ordered after it.
// The list is by index, and says nothing useful of a removed step.
pub fn tails_of(plan: Plan, loose: LoosePlan) -> List<Int> {
  var tails = plan.steps.map(step => step.duration)

  // The orderings from a step are listed after those to it, so its tail is known when it's needed.
  for ordering in reverse loose.orderings {
    through = plan.steps[ordering.before].duration + tails[ordering.after]
    tails[ordering.before] = max(tails[ordering.before], through)
  }

  tails
}

pub fn lower_bound(plan: Plan, loose: LoosePlan, tails: [Int], crew: Int) -> Int {
  longest = loose.kept.map(step => tails[step]).max() else 0
  work = loose.kept.sum(step => if plan.steps[step].is_unattended {
    0
  } else {
    plan.steps[step].duration
  })

  max(longest, work.ceil_div(crew))
}
