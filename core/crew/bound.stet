// How long the work has to take, however it's timetabled.

part proofs/bound

import ../loose_plan { LoosePlan, place }
import ../plan { Plan }
import ../promises { leads }
import ./rules { duration_of, finish_of, is_attended }
import ./timetable { Run, max_duration }

// A kept step's tail is its duration plus the longest tail of any step that's ordered after it.
// The list is by index, and says nothing useful of a removed step.
pub fn tails_of(plan: Plan, loose: LoosePlan) -> List<Int> {
  proved require rules.is_workable(plan, loose)
  claim are_lengths_of_chains(plan, loose, result)
  claim never panics

  var tails = plan.steps.map(step => step.duration)

  // The orderings from a step are listed after those to it, so its tail is known when it's needed.
  for ordering in reverse loose.orderings {
    invariant are_lengths_of_chains(plan, loose, tails)

    through = plan.steps[ordering.before].duration + tails[ordering.after]
    tails[ordering.before] = max(tails[ordering.before], through)
  }

  tails
}

pub fn lower_bound(plan: Plan, loose: LoosePlan, tails: [Int], crew: Int) -> Int {
  proved require rules.is_workable(plan, loose),
    are_lengths_of_chains(plan, loose, tails),
    crew >= 1
  claim rules.is_lower_bound(plan, loose, crew, result)
  claim never panics

  longest = loose.kept.map(step => tails[step]).max() else 0
  work = loose.kept.sum(step => if plan.steps[step].is_unattended {
    0
  } else {
    plan.steps[step].duration
  })

  prove work == loose.kept.sum(step => work_of(plan, step))
  prove every runs: List<Run> {
    if rules.is_feasible(plan, loose, crew, runs) {
      longest <= finish_of(runs) and work <= crew * finish_of(runs)
    }
  } by {
    prove every run in runs { run.start + tails[run.step] <= finish_of(runs) } by {
      tail_fits(plan, loose, crew, tails, runs, run)
    }

    prove every step in loose.kept {
      any run in runs { run.step == step }
    }

    work_fits(plan, loose, crew, runs)
  }

  max(longest, work.ceil_div(crew))
}

// Whether a chain of orderings from each kept step takes at least as long as its tail says.
pub spec fn are_lengths_of_chains(plan: Plan, loose: LoosePlan, tails: [Int]) -> Bool {
  tails.size == plan.steps.size and every step in loose.kept {
    0 <= step < tails.size
      and 0 <= tails[step] <= (loose.kept.size - place(loose.kept, step)) * max_duration
      and (tails[step] == duration_of(plan, step) or any ordering in loose.orderings {
        ordering.before == step
          and tails[step] <= duration_of(plan, step) + (tails.get(ordering.after) else 0)
      })
  }
}
