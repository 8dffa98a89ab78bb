// The rule for when each step starts, and who takes it.

import ../chains { Chains }
import ../loose_plan { LoosePlan }
import ../plan { Plan }
import ./clashes { Clashes }
import ./timetable { Run }

// Returns the kept steps in the sequence that they're started.
//
// The rule goes through the waiting steps whenever any end, and starts each that it can. Starting
// one never lets another start at the same time, so that's the same as always taking the step that
// can start soonest, and the first in line on a tie.
pub fn start_all(
  plan: Plan,
  loose: LoosePlan,
  chains: Chains,
  clashes: Clashes,
  tails: [Int],
  crew: Int,
) -> List<Run> {
  var waiting = loose.kept.sorted_by(step => (-tails[step], step))

  // For each step, how many waiting steps it's ordered after.
  var awaited =
    List.filled_by(plan.steps.size, step => waiting.count(from => chains.lead(from, step)))

  // For each step, the last end of a started step that it's ordered after or clashes with.
  var ready_at = List.filled(plan.steps.size, 0)

  // When each worker is next free. There's no use for more workers than steps.
  var free_at = List.filled(min(crew, loose.kept.size), 0)

  var runs = List<Run>()
  while not waiting.is_empty() {
    (at, start) = soonest(plan, waiting, awaited, ready_at, free_at)
    step = waiting.remove(at)
    end = start + plan.steps[step].duration
    worker = if plan.steps[step].is_unattended {
      none
    } else {
      some(book_worker(edit free_at, start, end))
    }

    runs.push(Run { step, start, end, worker })
    for other in waiting {
      if chains.lead(step, other) { awaited[other] -= 1 }
      if chains.lead(step, other) or clashes.has(step, other) {
        ready_at[other] = max(ready_at[other], end)
      }
    }
  }

  runs
}

// Returns the place in line of the first step that can start soonest, and when that is.
fn soonest(
  plan: Plan,
  waiting: [Int],
  awaited: [Int],
  ready_at: [Int],
  free_at: [Int],
) -> (Size, Int) {
  first_free = free_at.min() else panic("there's a worker")
  var best: (Size, Int)? = none
  for at, step in waiting {
    if awaited[step] > 0 { continue }
    start = if plan.steps[step].is_unattended {
      ready_at[step]
    } else {
      max(ready_at[step], first_free)
    }

    if best is some((_, earliest)) and earliest <= start { continue }
    best = (at, start)
  }

  best else panic("the orderings have no cycle")
}

// Takes the lowest-numbered worker who's free.
fn book_worker(edit free_at: [Int], start: Int, end: Int) -> Int {
  worker = free_at.find_where(time => time <= start) else panic("the step has waited for a worker")
  free_at[worker] = end
  worker
}
