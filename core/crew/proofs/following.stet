// Why keeping the orderings is enough for a timetable to work.

part of rules

pub proof fn following_works(plan: Plan, loose: LoosePlan, runs: [Run]) {
  require promises.are_kept(plan, loose),
    runs_each_step_once(loose, runs),
    keeps_the_orderings(loose, runs)
  claim spoils_no_running_step(plan, runs)
  claim every sequence: List<Int> {
    if could_happen(runs, sequence) { plan.works(sequence) }
  }

  spoilers_are_ordered(plan, loose)
  prove every sequence: List<Int> {
    if could_happen(runs, sequence) { plan.works(sequence) }
  } by {
    events_follow_the_order(loose, runs, sequence)
    promises.protected_links_work(plan, loose, sequence)
  }
}

proof fn events_follow_the_order(loose: LoosePlan, runs: [Run], sequence: List<Int>) {
  require loose.kept.all_distinct(index => index), promises.has_listed_orderings(loose)
  require runs_each_step_once(loose, runs),
    keeps_the_orderings(loose, runs),
    could_happen(runs, sequence)
  claim loose.is_followed_by(sequence)

  prove is_permutation(sequence, loose.kept)
  prove every step in loose.kept {
    any run in runs { run.step == step }
  }

  prove every ordering in loose.orderings {
    loose.kept.has(ordering.before)
      and loose.kept.has(ordering.after)
      and leads(loose, ordering.before, ordering.after)
  }
}

// A step that undoes what another needs goes after it, or before its supplier.
proof fn spoilers_are_ordered(plan: Plan, loose: LoosePlan) {
  require promises.lists_each_step_once(plan, loose), promises.has_one_link_each(plan, loose)
  require every link in loose.links { promises.is_protected(plan, loose, link) }
  claim every one in loose.kept {
    every other in loose.kept {
      if one != other and promises.spoils(plan, one, other) {
        leads(loose, one, other) or leads(loose, other, one)
      }
    }
  }

  prove every index in loose.kept {
    (every fact in plan.steps[index].needs {
      promises.requires(plan, loose, :step(index), Condition { fact })
    })
      and every fact in plan.steps[index].needs_absent {
        promises.requires(plan, loose, :step(index), Condition { fact, is_true: false })
      }
  }

  prove every from: Int {
    every via: Int {
      every to: Int {
        if leads(loose, from, via) and leads(loose, via, to) { leads(loose, from, to) }
      }
    }
  } by {
    chains_join(loose, from, via, to)
  }
}

proof fn chains_join(loose: LoosePlan, from: Int, via: Int, to: Int) {
  require leads(loose, from, via)
  claim if leads(loose, via, to) { leads(loose, from, to) }
  decreases place(loose.kept, to)

  prove every ordering in loose.orderings {
    if place(loose.kept, ordering.before) < place(loose.kept, to)
        and leads(loose, via, ordering.before) {
      leads(loose, from, ordering.before)
    }
  } by {
    chains_join(loose, from, via, ordering.before)
  }
}
