// What stays true while steps are started, and why there's always one to start next.

part of starting

spec fn counts_the_waits(chains: Chains, waiting: [Int], awaited: [Int]) -> Bool {
  every step in waiting {
    0 <= step < awaited.size and awaited[step] == waiting.count(from => chains.lead(from, step))
  }
}

// A started step is ordered after no waiting one, and those that have to wait for it will.
spec fn holds_back(
  chains: Chains,
  clashes: Clashes,
  run: Run,
  waiting: [Int],
  ready_at: [Int],
) -> Bool {
  every step in waiting {
    0 <= step < ready_at.size
      and not chains.lead(step, run.step)
      and (run.end <= ready_at[step]
        or not (chains.lead(run.step, step) or clashes.has(run.step, step)))
  }
}

// A step can start at this time, which is when it's ready or when a worker becomes free.
spec fn can_start(
  plan: Plan,
  awaited: [Int],
  ready_at: [Int],
  free_at: [Int],
  step: Int,
  start: Int,
) -> Bool {
  0 <= step < min(awaited.size, ready_at.size)
    and awaited[step] <= 0
    and ready_at[step] <= start
    and (start == ready_at[step] or free_at.has(start))
    and (not rules.is_attended(plan, step) or any time in free_at { time <= start })
}

// Chains go forward in `kept`, so none leads to the waiting step that's first there.
proof fn one_waits_for_none(loose: LoosePlan, chains: Chains, waiting: List<Int>) {
  require chains.are_of(loose),
    not waiting.is_empty(),
    every step in waiting { loose.kept.has(step) }
  claim any step in waiting { waiting.count(from => chains.lead(from, step)) == 0 }

  if loose.kept.first_where(step => waiting.has(step)) is some(first) {
    prove every from in waiting { not leads(loose, from, first) } by {
      chain_goes_forward(loose, from, first)
    }
  }
}

proof fn chain_goes_forward(loose: LoosePlan, from: Int, to: Int) {
  claim if leads(loose, from, to) { place(loose.kept, from) < place(loose.kept, to) }
  decreases place(loose.kept, to)

  prove every ordering in loose.orderings {
    if place(loose.kept, ordering.before) < place(loose.kept, to)
        and leads(loose, from, ordering.before) {
      place(loose.kept, from) < place(loose.kept, ordering.before)
    }
  } by {
    chain_goes_forward(loose, from, ordering.before)
  }
}
