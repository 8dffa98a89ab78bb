// What every turn keeps true, and why taking more of them can't make the answer worse.

part of turns

// Whether the answer describes the search's solution, and keeps no step that could be left out.
pub spec fn Progress.is_settled(self, plan: NumberedPlan) -> Bool {
  works_as_recorded(plan)
    and @problem.is_of(plan)
    and @problem.is_solved_by(@found.solution)
    and answer.describes(@loose, plan, @problem, @found.solution)
    and @loose.kept.size == @problem.sequence.size
    and any kept: List<Size> { @needs_all(plan, kept) }
}

spec fn Progress.needs_all(self, plan: NumberedPlan, kept: [Size]) -> Bool {
  answer.are_the_same(kept, @loose.kept) and every at in 0..kept.size { is_needed(plan, kept, at) }
}

spec fn Progress.is_further_than(self, earlier: Progress) -> Bool {
  @problem.sequence.size < earlier.problem.sequence.size
    or (@problem.sequence.size == earlier.problem.sequence.size
      and @found.effort_spent > earlier.found.effort_spent)
}

pub proof fn settled_keeps_promises(source: Plan, plan: NumberedPlan, progress: Progress) {
  require plan.stands_for(source), progress.is_settled(plan)
  claim promises.are_kept(source, progress.loose)

  prove every kept: List<Size> {
    if progress.needs_all(plan, kept) { promises.are_kept(source, progress.loose) }
  } by {
    answer.keeps_every_promise(
      progress.loose, source, plan, progress.problem, progress.found.solution, kept,
    )
  }
}

// Where the turns end, with this much effort.
pub spec fn last_turn(plan: NumberedPlan, from: Progress, effort: Size) -> Progress {
  claim not result.loose.is_worse_than(from.loose)
  decreases (from.problem.sequence.size, Size.largest() - from.found.effort_spent)

  if from.can_go_on(plan, effort) and from.next_turn(plan) is some(next) {
    last_turn(plan, next, effort)
  } else {
    from
  }
}

spec fn Progress.can_go_on(self, plan: NumberedPlan, effort: Size) -> Bool {
  @is_settled(plan) and @found.next_checkpoint() <= effort
}

pub proof fn more_turns_are_no_worse(plan: NumberedPlan, from: Progress, less: Size, more: Size) {
  require less <= more
  claim not last_turn(plan, from, more).loose.is_worse_than(last_turn(plan, from, less).loose)
  decreases (from.problem.sequence.size, Size.largest() - from.found.effort_spent)

  if from.can_go_on(plan, less) and from.next_turn(plan) is some(next) {
    more_turns_are_no_worse(plan, next, less, more)
  }
}
