// What every turn keeps true, and why taking more of them can't make the answer worse.

part of turns

spec fn works_as_recorded(plan: NumberedPlan) -> Bool {
  plan.is_well_formed()
    and plan.names_each_fact()
    and plan.steps.size + 2 <= max_size
    and every recorded: List<Size> {
      if is_recording(plan, recorded) { plan.is_carried_out_by(recorded) }
    }
}

spec fn is_recording(plan: NumberedPlan, sequence: [Size]) -> Bool {
  sequence.size == plan.steps.size and every at, index in sequence { index == at }
}

proof fn numbering_works(source: Plan, plan: NumberedPlan) {
  require can_loosen(source), plan.stands_for(source)
  claim works_as_recorded(plan)

  prove every recorded: List<Size> {
    if is_recording(plan, recorded) { plan.is_carried_out_by(recorded) }
  } by {
    numbered.works_alike(plan, source, recorded)
  }
}

// Whether the answer describes the search's solution, and keeps no step that could be left out.
spec fn Progress.is_settled(self, plan: NumberedPlan) -> Bool {
  works_as_recorded(plan)
    and @problem.is_of(plan)
    and @problem.is_solved_by(@found.solution)
    and answer.describes(@loose, plan, @problem, @found.solution)
    and @loose.kept.size == @problem.sequence.size
    and any kept: List<Size> { @needs_all(plan, kept) }
}

spec fn Progress.needs_all(self, plan: NumberedPlan, kept: [Size]) -> Bool {
  answer.are_the_same(kept, @loose.kept) and every at in 0..kept.size { is_needed(plan, kept, at) }
}

spec fn Progress.is_further_than(self, earlier: Progress) -> Bool {
  @problem.sequence.size < earlier.problem.sequence.size
    or (@problem.sequence.size == earlier.problem.sequence.size
      and @found.effort_spent > earlier.found.effort_spent)
}

proof fn settled_keeps_promises(source: Plan, plan: NumberedPlan, progress: Progress) {
  require plan.stands_for(source), progress.is_settled(plan)
  claim promises.are_kept(source, progress.loose)

  prove every kept: List<Size> {
    if progress.needs_all(plan, kept) { promises.are_kept(source, progress.loose) }
  } by {
    answer.keeps_every_promise(
      progress.loose, source, plan, progress.problem, progress.found.solution, kept,
    )
  }
}

// Where the turns end, with this much effort.
spec fn last_turn(plan: NumberedPlan, from: Progress, effort: Size) -> Progress {
  claim not result.loose.is_worse_than(from.loose)
  decreases (from.problem.sequence.size, Size.largest() - from.found.effort_spent)

  if from.can_go_on(plan, effort) and from.next_turn(plan) is some(next) {
    last_turn(plan, next, effort)
  } else {
    from
  }
}

spec fn Progress.can_go_on(self, plan: NumberedPlan, effort: Size) -> Bool {
  @is_settled(plan) and @found.next_checkpoint() <= effort
}

proof fn more_turns_are_no_worse(plan: NumberedPlan, from: Progress, less: Size, more: Size) {
  require less <= more
  claim not last_turn(plan, from, more).loose.is_worse_than(last_turn(plan, from, less).loose)
  decreases (from.problem.sequence.size, Size.largest() - from.found.effort_spent)

  if from.can_go_on(plan, less) and from.next_turn(plan) is some(next) {
    more_turns_are_no_worse(plan, next, less, more)
  }
}

pub proof fn more_effort_is_no_worse(source: Plan, less: Size, more: Size) {
  require can_loosen(source), less <= more
  claim not propose(source, more).is_worse_than(propose(source, less))

  if NumberedPlan.of(source) returns plan {
    numbering_works(source, plan)
    if first_turn(plan) returns first { more_turns_are_no_worse(plan, first, less, more) }
  }
}
