// Why no timetable finishes before a tail has run, or before the crew has got through the work.

part of bound

proof fn tail_fits(plan: Plan, loose: LoosePlan, crew: Int, tails: [Int], runs: [Run], run: Run) {
  require rules.is_workable(plan, loose), are_lengths_of_chains(plan, loose, tails)
  require rules.is_feasible(plan, loose, crew, runs), runs.has(run)
  claim run.start + (tails.get(run.step) else 0) <= finish_of(runs)
  decreases loose.kept.size - place(loose.kept, run.step)

  prove loose.kept.has(run.step)
  prove every next in runs {
    if place(loose.kept, run.step) < place(loose.kept, next.step) {
      next.start + (tails.get(next.step) else 0) <= finish_of(runs)
    }
  } by {
    tail_fits(plan, loose, crew, tails, runs, next)
  }

  prove every step in loose.kept {
    any next in runs { next.step == step }
  }

  prove every ordering in loose.orderings {
    loose.kept.has(ordering.after) and leads(loose, ordering.before, ordering.after)
  }
}

spec fn work_of(plan: Plan, step: Int) -> Int {
  if is_attended(plan, step) { duration_of(plan, step) } else { 0 }
}

// How long a worker has spent on a run by this time.
spec fn work_by(run: Run, time: Int) -> Int {
  if run.worker is none { 0 } else { max(min(time, run.end) - run.start, 0) }
}

spec fn is_worked_on(run: Run, time: Int) -> Bool {
  run.worker is not none and run.start <= time < run.end
}

proof fn work_fits(plan: Plan, loose: LoosePlan, crew: Int, runs: [Run]) {
  require rules.is_workable(plan, loose), rules.is_feasible(plan, loose, crew, runs), crew >= 1
  claim loose.kept.sum(step => work_of(plan, step)) <= crew * finish_of(runs)

  spec finish = finish_of(runs)

  work_so_far_fits(plan, crew, runs, finish)
  sum_same(runs, run => work_by(run, finish), run => work_of(plan, run.step))
  permutation_sum(runs.map(run => run.step), loose.kept, step => work_of(plan, step))
}

proof fn work_so_far_fits(plan: Plan, crew: Int, runs: [Run], time: Int) {
  require runs.all_distinct(run => run.step),
    rules.gives_one_job_at_a_time(runs),
    crew >= 1,
    time >= 0
  require every run in runs { rules.is_whole(plan, crew, run) }
  claim runs.sum(run => work_by(run, time)) <= crew * time
  decreases time

  if time > 0 {
    work_so_far_fits(plan, crew, runs, time - 1)

    // Those being worked on at one moment all have different workers.
    spec busy = runs.filter(run => is_worked_on(run, time - 1))
    pigeonhole_in_range(busy, run => run.worker else 0, 0, crew)
  }
}
