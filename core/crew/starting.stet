// The rule for when each step starts, and who takes it.

part proofs/starting

import ../chains { Chains }
import ../loose_plan { LoosePlan, place }
import ../plan { Plan }
import ../promises { leads }
import ./clashes { Clashes }
import ./rules
import ./runs { listed_by_start }
import ./timetable { Run, max_duration }

// Returns a run for each kept step, listed by start and then by step.
//
// The rule goes through the waiting steps whenever any end, and starts each that it can. Starting
// one never lets another start at the same time, so that's the same as always taking the step that
// can start soonest, and the first in line on a tie.
pub fn start_all(
  plan: Plan,
  loose: LoosePlan,
  chains: Chains,
  clashes: Clashes,
  tails: [Int],
  crew: Int,
) -> List<Run> {
  proved require rules.is_workable(plan, loose),
    chains.are_of(loose),
    clashes.are_of(plan),
    crew >= 1
  proved require tails.size == plan.steps.size, every step in loose.kept { tails[step] >= 0 }
  claim rules.is_feasible(plan, loose, crew, result)
  claim rules.keeps_clashes_apart(plan, result)
  claim rules.is_listed_by_start(result)
  claim never panics

  var waiting = loose.kept.sorted_by(step => (-tails[step], step))

  // For each step, how many waiting steps it's ordered after.
  var awaited =
    List.filled_by(plan.steps.size, step => waiting.count(from => chains.lead(from, step)))

  // For each step, the last end of a started step that it's ordered after or clashes with.
  var ready_at = List.filled(plan.steps.size, 0)

  // When each worker is next free. There's no use for more workers than steps.
  var free_at = List.filled(min(crew, loose.kept.size), 0)

  var runs = List<Run>()
  while not waiting.is_empty() {
    invariant is_permutation(runs.map(run => run.step) + waiting, loose.kept)
    invariant runs.size + waiting.size == loose.kept.size
    invariant every step in waiting { loose.kept.has(step) }
    invariant awaited.size == plan.steps.size, ready_at.size == plan.steps.size
    invariant free_at.size == min(crew, loose.kept.size)
    invariant counts_the_waits(chains, waiting, awaited)
    invariant every time in ready_at { 0 <= time <= runs.size * max_duration }
    invariant every time in free_at { 0 <= time <= runs.size * max_duration }
    invariant every run in runs { rules.is_whole(plan, crew, run) }
    invariant every run in runs { holds_back(chains, clashes, run, waiting, ready_at) }
    invariant every run in runs {
      if run.worker is some(worker) { run.end <= free_at[worker] }
    }

    invariant rules.keeps_the_orderings(loose, runs)
    invariant rules.gives_one_job_at_a_time(runs)
    invariant rules.keeps_clashes_apart(plan, runs)

    proof one_waits_for_none(loose, chains, waiting)
    (at, start) = soonest(plan, waiting, awaited, ready_at, free_at)
    prove every other in waiting { not chains.lead(other, waiting[at]) }
    step = waiting.remove(at)
    end = start + plan.steps[step].duration
    worker = if plan.steps[step].is_unattended {
      none
    } else {
      some(book_worker(edit free_at, start, end))
    }

    started = Run { step, start, end, worker }
    count_down(edit awaited, chains, step, waiting)
    hold_back(edit ready_at, chains, clashes, started, waiting)
    prove holds_back(chains, clashes, started, waiting, ready_at)
    runs.push(started)
  }

  listed_by_start(runs)
}

fn count_down(edit awaited: [Int], chains: Chains, started: Int, waiting: [Int]) {
  proved require waiting.all_distinct(step => step)
  proved require every step in waiting { 0 <= step < awaited.size and awaited[step] >= 0 }
  claim every step in waiting {
    awaited[step] == (old awaited)[step] - Int(chains.lead(started, step))
  }

  claim never panics

  for at, step in waiting {
    invariant every index, count in awaited {
      count == (old awaited)[index] - Int(waiting[..at].has(index) and chains.lead(started, index))
    }

    if chains.lead(started, step) { awaited[step] -= 1 }
  }
}

fn hold_back(edit ready_at: [Int], chains: Chains, clashes: Clashes, run: Run, waiting: [Int]) {
  proved require every step in waiting { 0 <= step < ready_at.size }
  claim every step, time in ready_at {
    time == (old ready_at)[step] or (old ready_at)[step] < time == run.end
  }

  claim every step in waiting {
    if chains.lead(run.step, step) or clashes.has(run.step, step) { run.end <= ready_at[step] }
  }

  for step in waiting {
    if chains.lead(run.step, step) or clashes.has(run.step, step) {
      ready_at[step] = max(ready_at[step], run.end)
    }
  }
}

// Returns the place in line of the first step that can start soonest, and when that is.
fn soonest(
  plan: Plan,
  waiting: [Int],
  awaited: [Int],
  ready_at: [Int],
  free_at: [Int],
) -> (Size, Int) {
  proved require awaited.size == plan.steps.size, ready_at.size == plan.steps.size, free_at.size > 0
  proved require every step in waiting { 0 <= step < plan.steps.size }
  proved require any step in waiting { awaited[step] <= 0 }
  claim result.0 < waiting.size
    and can_start(plan, awaited, ready_at, free_at, waiting[result.0], result.1)
  claim never panics

  first_free = free_at.min() else panic("there's a worker")
  var best: (Size, Int)? = none
  for at, step in waiting {
    invariant best is not none or every past in waiting[..at] { awaited[past] > 0 }

    if awaited[step] > 0 { continue }
    start = if plan.steps[step].is_unattended {
      ready_at[step]
    } else {
      max(ready_at[step], first_free)
    }

    if best is some((_, earliest)) and earliest <= start { continue }
    best = (at, start)
  }

  best else panic("the orderings have no cycle")
}

// Takes the lowest-numbered worker who's free.
fn book_worker(edit free_at: [Int], start: Int, end: Int) -> Int {
  worker = free_at.find_where(time => time <= start) else panic("the step has waited for a worker")
  free_at[worker] = end
  worker
}
