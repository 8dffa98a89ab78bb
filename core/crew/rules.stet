// What `timetable` promises. None of this runs.

part proofs/following

import ../loose_plan { LoosePlan, place }
import ../plan { Condition, Plan }
import ../promises { leads }
import ./timetable { BadDuration, Run, Timetable, TimetableRefusal }

pub spec fn duration_of(plan: Plan, index: Int) -> Int { plan.steps.get(index)?.duration else 0 }

pub spec fn is_attended(plan: Plan, index: Int) -> Bool {
  plan.steps.get(index) is some(step) and not step.is_unattended
}

pub spec fn has_good_duration(plan: Plan, index: Int) -> Bool {
  1 <= duration_of(plan, index) <= 1_000_000_000
}

pub spec fn can_be_timetabled(plan: Plan, loose: LoosePlan, crew: Int) -> Bool {
  crew >= 1
    and promises.are_kept(plan, loose)
    and every index in loose.kept { has_good_duration(plan, index) }
}

// Whether a refusal is the first that applies.
pub spec fn is_first_refusal(
  plan: Plan,
  loose: LoosePlan,
  crew: Int,
  refusal: TimetableRefusal,
) -> Bool {
  match refusal {
    :no_crew => crew < 1
    :wrong_result => crew >= 1 and not promises.are_kept(plan, loose)
    :bad_duration(bad) =>
      crew >= 1 and promises.are_kept(plan, loose) and is_first_bad_duration(plan, loose, bad)
  }
}

spec fn is_first_bad_duration(plan: Plan, loose: LoosePlan, bad: BadDuration) -> Bool {
  step = plan.steps.get(bad.index) else return false
  bad.name == step.name
    and bad.duration == step.duration
    and loose.kept.has(bad.index)
    and not has_good_duration(plan, bad.index)
    and every index in loose.kept { index >= bad.index or has_good_duration(plan, index) }
}

// All that the making of a timetable relies on. The limit on size keeps the times from overflowing.
pub spec fn is_workable(plan: Plan, loose: LoosePlan) -> Bool {
  loose.kept.size <= 100_000_000
    and loose.kept.all_distinct(index => index)
    and (every index in loose.kept {
      0 <= index < plan.steps.size and has_good_duration(plan, index)
    })
    and promises.has_listed_orderings(loose)
}

pub spec fn clash(plan: Plan, one: Int, other: Int) -> Bool {
  takes_from(plan, one, other) or takes_from(plan, other, one)
}

// Whether one step lists a fact to remove that the other adds or needs.
spec fn takes_from(plan: Plan, one: Int, other: Int) -> Bool {
  remover = plan.steps.get(one) else return false
  user = plan.steps.get(other) else return false
  any fact in remover.removes { user.adds.has(fact) or user.needs.has(fact) }
}

pub spec fn runs_of(made: Timetable) -> [Run] {
  made.slots.map(slot => Run {
    step: slot.step,
    start: slot.start,
    end: slot.end,
    worker: slot.worker,
  })
}

pub spec fn overlap(one: Run, other: Run) -> Bool {
  one.step != other.step and one.start < other.end and other.start < one.end
}

pub spec fn share_a_worker(one: Run, other: Run) -> Bool {
  one.worker is not none and one.worker == other.worker
}

// Whether these runs are a timetable that keeps the orderings with this crew. It may ignore
// clashes.
pub spec fn is_feasible(plan: Plan, loose: LoosePlan, crew: Int, runs: [Run]) -> Bool {
  runs_each_step_once(loose, runs)
    and (every run in runs { is_whole(plan, crew, run) })
    and keeps_the_orderings(loose, runs)
    and gives_one_job_at_a_time(runs)
}

pub spec fn runs_each_step_once(loose: LoosePlan, runs: [Run]) -> Bool {
  is_permutation(runs.map(run => run.step), loose.kept)
}

// A step runs for all of its duration, and has one of the crew unless it's unattended.
pub spec fn is_whole(plan: Plan, crew: Int, run: Run) -> Bool {
  run.start >= 0
    and run.end == run.start + duration_of(plan, run.step)
    and (run.worker is not none) == is_attended(plan, run.step)
    and if run.worker is some(worker) { 0 <= worker < crew } else { true }
}

pub spec fn keeps_the_orderings(loose: LoosePlan, runs: [Run]) -> Bool {
  every one in runs {
    every other in runs {
      if leads(loose, one.step, other.step) { one.end <= other.start }
    }
  }
}

pub spec fn gives_one_job_at_a_time(runs: [Run]) -> Bool {
  every one in runs {
    every other in runs { not (share_a_worker(one, other) and overlap(one, other)) }
  }
}

pub spec fn keeps_clashes_apart(plan: Plan, runs: [Run]) -> Bool {
  every one in runs {
    every other in runs {
      not (clash(plan, one.step, other.step) and overlap(one, other))
    }
  }
}

pub spec fn is_listed_by_start(runs: [Run]) -> Bool {
  every later, run in runs {
    every at in 0..later {
      runs[at].start < run.start or (runs[at].start == run.start and runs[at].step <= run.step)
    }
  }
}

pub spec fn finish_of(runs: [Run]) -> Int { runs.map(run => run.end).max() else 0 }

// Whether the steps could take effect in this sequence, each at some moment while it runs.
pub spec fn could_happen(runs: [Run], sequence: [Int]) -> Bool {
  is_permutation(sequence, runs.map(run => run.step)) and every one in runs {
    every other in runs {
      if one.end <= other.start { place(sequence, one.step) < place(sequence, other.step) }
    }
  }
}

// No step undoes what another needs while that one runs.
pub spec fn spoils_no_running_step(plan: Plan, runs: [Run]) -> Bool {
  every one in runs {
    every other in runs {
      not (overlap(one, other) and promises.spoils(plan, one.step, other.step))
    }
  }
}

pub spec fn is_lower_bound(plan: Plan, loose: LoosePlan, crew: Int, time: Int) -> Bool {
  every runs: List<Run> {
    if is_feasible(plan, loose, crew, runs) { time <= finish_of(runs) }
  }
}

// The run at this position can overrun by this much, and by no more.
pub spec fn is_slack(plan: Plan, loose: LoosePlan, runs: [Run], at: Int, slack: Int) -> Bool {
  slack >= 0 and can_overrun(plan, loose, runs, at, slack) and every overrun: Int {
    if overrun > slack { not can_overrun(plan, loose, runs, at, overrun) }
  }
}

pub spec fn can_overrun(
  plan: Plan,
  loose: LoosePlan,
  runs: [Run],
  late: Int,
  overrun: Int,
) -> Bool {
  any delays: List<Int> { absorb(plan, loose, runs, late, overrun, delays) }
}

// The run at `late` overruns, and each starts later by its delay. Says whether they all still wait
// for what they should, and end by the finish.
pub spec fn absorb(
  plan: Plan,
  loose: LoosePlan,
  runs: [Run],
  late: Int,
  overrun: Int,
  delays: [Int],
) -> Bool {
  delays.size == runs.size and every at, run in runs {
    end = run.end + delays[at] + if at == late { overrun } else { 0 }
    delays[at] >= 0 and end <= finish_of(runs) and every next, later in runs {
      if waits_for(plan, loose, later, run) { end <= later.start + delays[next] }
    }
  }
}

// Delays keep the orderings, each worker's sequence of steps, and that of every two that clash.
pub spec fn waits_for(plan: Plan, loose: LoosePlan, later: Run, earlier: Run) -> Bool {
  leads(loose, earlier.step, later.step)
    or (earlier.start < later.start
      and (share_a_worker(earlier, later) or clash(plan, earlier.step, later.step)))
}

pub spec fn is_marked(plan: Plan, index: Int) -> Bool {
  plan.steps.get(index) is some(step) and step.is_just_in_time
}

// Whether a timetable only differs as it may from the one that the plan has without its marks.
pub spec fn differ_only_by_marks(plan: Plan, unmarked: Timetable, made: Timetable) -> Bool {
  made.finish == unmarked.finish
    and made.lower_bound == unmarked.lower_bound
    and only_puts_off_marked(plan, runs_of(unmarked), runs_of(made))
    and says_which_moved(runs_of(unmarked), made)
}

pub spec fn says_which_moved(early: [Run], made: Timetable) -> Bool {
  every at, slot in made.slots {
    (slot.held_up_by == :just_in_time) == not early.has(runs_of(made)[at])
  }
}

// Whether these are the early runs, with only marked ones moved, and those only to a later time.
pub spec fn only_puts_off_marked(plan: Plan, early: [Run], runs: [Run]) -> Bool {
  is_permutation(runs.map(run => run.step), early.map(run => run.step)) and every run in runs {
    any was in early { is_same_or_put_off(plan, was, run) }
  }
}

pub spec fn is_same_or_put_off(plan: Plan, was: Run, run: Run) -> Bool {
  run.step == was.step
    and run.worker == was.worker
    and run.end - run.start == was.end - was.start
    and (run.start == was.start or (run.start > was.start and is_marked(plan, run.step)))
}

// With the other steps where they are, no marked one could end any later by the finish.
pub spec fn puts_off_every_marked_step(plan: Plan, loose: LoosePlan, runs: [Run]) -> Bool {
  every run in runs {
    every end: Int {
      if is_marked(plan, run.step) and run.end < end <= finish_of(runs) {
        any other in runs { is_in_the_way(plan, loose, other, run, end) }
      }
    }
  }
}

// Whether moving a run to end at this time would break an ordering with another, or make it overlap
// one that has its worker or clashes with it.
spec fn is_in_the_way(plan: Plan, loose: LoosePlan, other: Run, run: Run, end: Int) -> Bool {
  start = end - (run.end - run.start)
  (leads(loose, run.step, other.step) and other.start < end)
    or (run.step != other.step
      and other.start < end
      and start < other.end
      and (share_a_worker(run, other) or clash(plan, run.step, other.step)))
}
