// What kept a step from starting sooner.

import ../chains { Chains }
import ../fact_sets { FactSets }
import ../plan { Plan }
import ./clashes { Clashes, first_fact }
import ./timetable { Clash, Holdup, Run }

// Returns none if no step fits, as when this one starts at 0.
pub fn of(
  plan: Plan,
  sets: [FactSets],
  run: Run,
  runs: [Run],
  chains: Chains,
  clashes: Clashes,
) -> Holdup? {
  proved require fact_sets.are_of(plan, sets), clashes.are_of(plan)
  claim never panics

  ended = runs.filter(other => other.end == run.start)
  if lowest_step(ended, other => chains.lead(other.step, run.step)) is some(step) {
    return :follows(step)
  }

  if lowest_step(ended, other => clashes.has(run.step, other.step)) is some(step) {
    return :clashes(Clash { step, fact: first_fact(plan, sets, run.step, step) })
  }

  worker = try run.worker
  :worker_busy(try lowest_step(ended, other => other.worker == worker))
}

fn lowest_step(runs: [Run], is_wanted: fn(Run) -> Bool) -> Int? {
  runs.filter(is_wanted).map(run => run.step).min()
}
