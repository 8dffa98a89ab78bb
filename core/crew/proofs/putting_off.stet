// What stays true while steps are put off, and why they still make a timetable.

part of putting_off

// Whether ending a run at this time would break an ordering with another, or make them overlap when
// they mustn't.
spec fn blocks(other: Run, run: Run, end: Int, chains: Chains, clashes: Clashes) -> Bool {
  other.start < end
    and (chains.lead(run.step, other.step)
      or (run.step != other.step
        and end - (run.end - run.start) < other.end
        and cannot_overlap(run, other, clashes)))
}

pub spec fn none_is_blocked(runs: [Run], chains: Chains, clashes: Clashes) -> Bool {
  every run in runs {
    every other in runs { not blocks(other, run, run.end, chains, clashes) }
  }
}

// Something blocks each end for a run that's later than this one.
spec fn is_blocked_after(
  others: [Run],
  run: Run,
  time: Int,
  finish: Int,
  chains: Chains,
  clashes: Clashes,
) -> Bool {
  every end: Int {
    if time < end <= finish {
      any other in others { blocks(other, run, end, chains, clashes) }
    }
  }
}

proof fn more_runs_block_more(
  fewer: [Run],
  more: [Run],
  finish: Int,
  chains: Chains,
  clashes: Clashes,
) {
  require every run in fewer { more.has(run) }
  claim every run in more {
    if is_blocked_after(fewer, run, run.end, finish, chains, clashes) {
      is_blocked_after(more, run, run.end, finish, chains, clashes)
    }
  }
}

pub spec fn marked_are_latest(
  plan: Plan,
  runs: [Run],
  finish: Int,
  chains: Chains,
  clashes: Clashes,
) -> Bool {
  every run in runs {
    if rules.is_marked(plan, run.step) {
      is_blocked_after(runs, run, run.end, finish, chains, clashes)
    }
  }
}

// A run that hasn't had its turn ends before any of these that could be in its way.
spec fn goes_before(run: Run, others: [Run], chains: Chains, clashes: Clashes) -> Bool {
  every other in others {
    run.step != other.step
      and not chains.lead(other.step, run.step)
      and (run.end <= other.start
        or not (chains.lead(run.step, other.step) or cannot_overlap(run, other, clashes)))
  }
}

spec fn is_latest_first(runs: [Run]) -> Bool {
  every later, run in runs {
    every at in 0..later { runs[at].start >= run.start }
  }
}

// What putting off relies on, of the runs that it's given.
pub spec fn can_be_put_off(
  plan: Plan,
  runs: [Run],
  finish: Int,
  chains: Chains,
  clashes: Clashes,
) -> Bool {
  every at, run in runs {
    0 <= run.step < plan.steps.size
      and 0 <= run.start < run.end <= finish
      and not chains.lead(run.step, run.step)
      and goes_before(run, runs[at + 1..], chains, clashes)
  }
}

pub proof fn a_timetable_can_be_put_off(
  plan: Plan,
  loose: LoosePlan,
  crew: Int,
  runs: [Run],
  chains: Chains,
  clashes: Clashes,
) {
  require rules.is_workable(plan, loose), chains.are_of(loose), clashes.are_of(plan)
  require rules.is_feasible(plan, loose, crew, runs),
    rules.keeps_clashes_apart(plan, runs),
    rules.is_listed_by_start(runs)
  claim can_be_put_off(plan, runs, finish_of(runs), chains, clashes)

  prove every run in runs {
    loose.kept.has(run.step) and 0 <= run.start < run.end <= finish_of(runs)
  }

  prove runs.map(run => run.step).all_distinct(step => step)
}

pub proof fn it_is_still_a_timetable(
  plan: Plan,
  loose: LoosePlan,
  crew: Int,
  early: [Run],
  runs: [Run],
  chains: Chains,
  clashes: Clashes,
) {
  require rules.is_workable(plan, loose), chains.are_of(loose), clashes.are_of(plan)
  require rules.is_feasible(plan, loose, crew, early)
  require rules.only_puts_off_marked(plan, early, runs), none_is_blocked(runs, chains, clashes)
  require every run in runs { run.end <= finish_of(early) }
  claim rules.is_feasible(plan, loose, crew, runs), rules.keeps_clashes_apart(plan, runs)
  claim finish_of(runs) == finish_of(early)

  prove early.map(run => run.step).all_distinct(step => step)
  prove every was in early {
    any run in runs { run.step == was.step and run.end >= was.end }
  }
}

pub proof fn marked_steps_are_put_off(
  plan: Plan,
  loose: LoosePlan,
  runs: [Run],
  chains: Chains,
  clashes: Clashes,
) {
  require chains.are_of(loose), clashes.are_of(plan)
  require marked_are_latest(plan, runs, finish_of(runs), chains, clashes)
  claim rules.puts_off_every_marked_step(plan, loose, runs)
}
