// Why protected links are enough: in any sequence that follows the orderings, a link's condition
// is true just after its supplier, and stays true up to its consumer.

part of promises

// A sequence that follows each ordering follows each chain of them.
pub proof fn chain_is_followed(loose: LoosePlan, sequence: List<Int>, from: Int, to: Int) {
  require loose.is_followed_by(sequence)
  claim if leads(loose, from, to) { place(sequence, from) < place(sequence, to) }
  decreases place(loose.kept, to)

  prove every ordering in loose.orderings {
    if place(loose.kept, ordering.before) < place(loose.kept, to)
        and leads(loose, from, ordering.before) {
      place(sequence, from) < place(sequence, ordering.before)
    }
  } by {
    chain_is_followed(loose, sequence, from, ordering.before)
  }
}

proof fn link_lasts(plan: Plan, loose: LoosePlan, sequence: List<Int>, link: Link) {
  require loose.is_followed_by(sequence),
    lists_each_step_once(plan, loose),
    is_protected(plan, loose, link)
  claim lasts(plan, sequence, link)

  prove every from: Int {
    every to: Int {
      if leads(loose, from, to) { place(sequence, from) < place(sequence, to) }
    }
  } by {
    chain_is_followed(loose, sequence, from, to)
  }
}

pub proof fn protected_links_work(plan: Plan, loose: LoosePlan, sequence: List<Int>) {
  require loose.is_followed_by(sequence),
    lists_each_step_once(plan, loose),
    has_one_link_each(plan, loose)
  require every link in loose.links { is_protected(plan, loose, link) }
  claim every link in loose.links { lasts(plan, sequence, link) }
  claim plan.works(sequence)

  prove every link in loose.links { lasts(plan, sequence, link) } by {
    link_lasts(plan, loose, sequence, link)
  }

  prove every link in loose.links {
    plan.holds(sequence, used_at(sequence, link), link.condition.fact) == link.condition.is_true
  }

  prove every fact in plan.goal { requires(plan, loose, :goal, Condition { fact }) }
  prove every fact in plan.goal_absent {
    requires(plan, loose, :goal, Condition { fact, is_true: false })
  }

  prove every index in loose.kept {
    (every fact in plan.steps[index].needs {
      requires(plan, loose, :step(index), Condition { fact })
    })
      and every fact in plan.steps[index].needs_absent {
        requires(plan, loose, :step(index), Condition { fact, is_true: false })
      }
  }
}

proof fn chain_crosses_stages(loose: LoosePlan, from: Int, to: Int) {
  require has_earliest_stages(loose)
  claim if leads(loose, from, to) { stage_of(loose, from) < stage_of(loose, to) }
  decreases place(loose.kept, to)

  prove every ordering in loose.orderings {
    if place(loose.kept, ordering.before) < place(loose.kept, to)
        and leads(loose, from, ordering.before) {
      stage_of(loose, from) < stage_of(loose, ordering.before)
    }
  } by {
    chain_crosses_stages(loose, from, ordering.before)
  }
}

proof fn no_step_is_in_two(stages: [List<Int>]) {
  require stages.flat_map(stage => stage).all_distinct(index => index)
  claim every later, stage in stages {
    every at in 0..later {
      every step in stage { not stages[at].has(step) }
    }
  }

  decreases stages.size

  if stages.last() is some(last) {
    spec rest = stages[..stages.size - 1]
    no_step_is_in_two(rest)
  }
}

// A step that supplied or undid another's need would be ordered against it, and so in another
// stage.
pub proof fn stages_are_parallel(plan: Plan, loose: LoosePlan) {
  require lists_each_step_once(plan, loose),
    has_one_link_each(plan, loose),
    has_earliest_stages(loose)
  require every link in loose.links { is_protected(plan, loose, link) }
  claim every stage in loose.stages { can_run_together(plan, loose, stage) }

  no_step_is_in_two(loose.stages)
  prove every number, stage in loose.stages {
    every step in stage { loose.kept.has(step) and stage_of(loose, step) == number }
  }

  prove every from: Int {
    every to: Int {
      if leads(loose, from, to) { stage_of(loose, from) < stage_of(loose, to) }
    }
  } by {
    chain_crosses_stages(loose, from, to)
  }

  prove every index in loose.kept {
    (every fact in plan.steps[index].needs {
      requires(plan, loose, :step(index), Condition { fact })
    })
      and every fact in plan.steps[index].needs_absent {
        requires(plan, loose, :step(index), Condition { fact, is_true: false })
      }
  }

  prove every one in loose.kept {
    every other in loose.kept {
      if one != other and spoils(plan, one, other) {
        stage_of(loose, one) != stage_of(loose, other)
      }
    }
  }
}

pub proof fn stages_follow_the_order(plan: Plan, loose: LoosePlan, sequence: List<Int>) {
  require lists_each_step_once(plan, loose), has_listed_orderings(loose), has_earliest_stages(loose)
  require goes_by_stages(loose, sequence)
  claim loose.is_followed_by(sequence)

  prove is_permutation(sequence, loose.kept)
  prove sequence.all_distinct(index => index)
}
