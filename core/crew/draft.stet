// A timetable's first draft, in which every step starts as soon as it can.

import ../chains { Chains }
import ../loose_plan { LoosePlan }
import ../plan { Plan }
import ./bound
import ./clashes { Clashes }
import ./rules
import ./starting
import ./timetable { Run }

pub data Draft { runs: List<Run>, lower_bound: Int, chains: Chains, clashes: Clashes }

pub fn Draft.of(plan: Plan, loose: LoosePlan, crew: Int) -> Draft {
  proved require rules.is_workable(plan, loose), crew >= 1
  claim result.chains.are_of(loose), result.clashes.are_of(plan)
  claim rules.is_feasible(plan, loose, crew, result.runs)
  claim rules.keeps_clashes_apart(plan, result.runs)
  claim rules.is_listed_by_start(result.runs)
  claim rules.is_lower_bound(plan, loose, crew, result.lower_bound)
  claim never panics

  chains = Chains.of(loose, plan.steps.size) else panic("the result has been checked")
  clashes = Clashes.of(plan)
  tails = bound.tails_of(plan, loose)
  runs = starting.start_all(plan, loose, chains, clashes, tails, crew)
  Draft { runs, lower_bound: bound.lower_bound(plan, loose, tails, crew), chains, clashes }
}
