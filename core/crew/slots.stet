// Describes a timetable's runs for the user, with each one's name, slack and holdup.

import ../chains { Chains }
import ../fact_sets
import ../plan { Plan }
import ./clashes { Clashes }
import ./holdups
import ./timetable { Holdup, Run, Slot }

// `early` has the runs as they were before any was put off.
pub fn slots_of(
  plan: Plan,
  early: [Run],
  runs: [Run],
  slacks: [Int],
  chains: Chains,
  clashes: Clashes,
) -> List<Slot> {
  proved require clashes.are_of(plan), slacks.size == runs.size
  proved require every run in runs { 0 <= run.step < plan.steps.size }

  (unmoved, sets) = (Set.of(early), fact_sets.of(plan))
  List.filled_by(runs.size, at => {
    Run { step, start, end, worker } = runs[at]
    held_up_by: Holdup? = if unmoved.has(runs[at]) {
      holdups.of(plan, sets, runs[at], runs, chains, clashes)
    } else {
      :just_in_time
    }

    Slot { step, name: plan.steps[step].name, start, end, worker, slack: slacks[at], held_up_by }
  })
}
