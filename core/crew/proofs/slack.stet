// Why a slack that's worked out from those of the later steps is exactly the overrun that can be
// absorbed.

part of slack

// Each run ends by the finish, and before any later one that's tied to it starts.
pub spec fn are_in_time(runs: [Run], finish: Int, chains: Chains, clashes: Clashes) -> Bool {
  every at, run in runs {
    0 <= run.start <= run.end <= finish and every next in at + 1..runs.size {
      if is_tied(run, runs[next], chains, clashes) { run.end <= runs[next].start }
    }
  }
}

// From this position on, each slack takes its run just to its latest end.
pub spec fn are_tight(
  runs: [Run],
  finish: Int,
  chains: Chains,
  clashes: Clashes,
  slacks: [Int],
  from: Int,
) -> Bool {
  slacks.size == runs.size and every at, run in runs {
    if at >= from {
      0 <= slacks[at] <= finish - run.end
        and is_latest_end(
          runs,
          finish,
          chains,
          clashes,
          slacks,
          at,
          runs.size,
          run.end + slacks[at],
        )
    }
  }
}

// A run has to end by the latest start of each that's tied to it. This counts those before `until`.
spec fn is_latest_end(
  runs: [Run],
  finish: Int,
  chains: Chains,
  clashes: Clashes,
  slacks: [Int],
  at: Int,
  until: Int,
  time: Int,
) -> Bool {
  0 <= at < until <= min(runs.size, slacks.size)
    and (every next in at + 1..until {
      if is_tied(runs[at], runs[next], chains, clashes) { time <= runs[next].start + slacks[next] }
    })
    and (time == finish or any next in at + 1..until {
      is_tied(runs[at], runs[next], chains, clashes) and time == runs[next].start + slacks[next]
    })
}

// The runs that wait for one are the later ones that are tied to it.
pub spec fn ties_are_waits(
  plan: Plan,
  loose: LoosePlan,
  runs: [Run],
  chains: Chains,
  clashes: Clashes,
) -> Bool {
  every at, run in runs {
    every next, later in runs {
      rules.waits_for(plan, loose, later, run)
        == (at < next and is_tied(run, later, chains, clashes))
    }
  }
}

pub proof fn tied_runs_take_turns(
  plan: Plan,
  loose: LoosePlan,
  crew: Int,
  runs: [Run],
  chains: Chains,
  clashes: Clashes,
) {
  require rules.is_workable(plan, loose), chains.are_of(loose), clashes.are_of(plan)
  require rules.is_feasible(plan, loose, crew, runs),
    rules.keeps_clashes_apart(plan, runs),
    rules.is_listed_by_start(runs)
  claim are_in_time(runs, finish_of(runs), chains, clashes)
  claim ties_are_waits(plan, loose, runs, chains, clashes)

  prove every run in runs {
    loose.kept.has(run.step) and 0 <= run.start < run.end <= finish_of(runs)
  }

  prove runs.map(run => run.step).all_distinct(step => step)
}

pub proof fn slacks_are_exact(
  plan: Plan,
  loose: LoosePlan,
  runs: [Run],
  chains: Chains,
  clashes: Clashes,
  slacks: List<Int>,
) {
  require are_in_time(runs, finish_of(runs), chains, clashes),
    ties_are_waits(plan, loose, runs, chains, clashes)
  require are_tight(runs, finish_of(runs), chains, clashes, slacks, 0)
  claim every at, slack in slacks { rules.is_slack(plan, loose, runs, at, slack) }

  prove every at, slack in slacks { rules.can_overrun(plan, loose, runs, at, slack) } by {
    slack_is_absorbed(plan, loose, runs, chains, clashes, slacks, at)
  }

  prove every at, slack in slacks {
    every overrun: Int {
      every delays: List<Int> {
        if rules.absorb(plan, loose, runs, at, overrun, delays) { overrun <= slack }
      }
    }
  } by {
    lateness_is_within_slack(plan, loose, runs, chains, clashes, slacks, at, overrun, delays, at)
  }
}

// One way to absorb it is for every later run to start as late as it can.
proof fn slack_is_absorbed(
  plan: Plan,
  loose: LoosePlan,
  runs: [Run],
  chains: Chains,
  clashes: Clashes,
  slacks: List<Int>,
  late: Int,
) {
  require are_in_time(runs, finish_of(runs), chains, clashes),
    ties_are_waits(plan, loose, runs, chains, clashes)
  require are_tight(runs, finish_of(runs), chains, clashes, slacks, 0), 0 <= late < runs.size
  claim rules.can_overrun(plan, loose, runs, late, slacks[late])

  spec delays = slacks[..late + 1].map(_ => 0) + slacks[late + 1..]
  prove every at, delay in delays {
    delay == if at > late { slacks[at] } else { 0 }
  }
}

// A run that ended later than its slack allows would make the finish late, or do the same to
// another.
proof fn lateness_is_within_slack(
  plan: Plan,
  loose: LoosePlan,
  runs: [Run],
  chains: Chains,
  clashes: Clashes,
  slacks: [Int],
  late: Int,
  overrun: Int,
  delays: [Int],
  at: Int,
) {
  require ties_are_waits(plan, loose, runs, chains, clashes),
    are_tight(runs, finish_of(runs), chains, clashes, slacks, 0)
  require rules.absorb(plan, loose, runs, late, overrun, delays), 0 <= late <= at < runs.size
  claim delays[at] + (if at == late { overrun } else { 0 }) <= slacks[at]
  decreases runs.size - at

  prove every next in at + 1..runs.size { delays[next] <= slacks[next] } by {
    lateness_is_within_slack(
      plan, loose, runs, chains, clashes, slacks, late, overrun, delays, next,
    )
  }
}
