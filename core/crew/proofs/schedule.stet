// Why a timetable with marks only differs from one without them in the steps that were put off.

part of schedule

// Whether a timetable is a draft with some marked steps put off, and says which those are.
spec fn comes_from(plan: Plan, first: Draft, made: Timetable) -> Bool {
  made.finish == rules.finish_of(first.runs)
    and made.lower_bound == first.lower_bound
    and rules.only_puts_off_marked(plan, first.runs, runs_of(made))
    and rules.says_which_moved(first.runs, made)
}

proof fn marks_change_no_rule(plan: Plan, unmarked: Plan, loose: LoosePlan, crew: Int) {
  require unmarked == without_marks(plan), rules.is_workable(plan, loose)
  claim rules.is_workable(unmarked, loose)
  claim every one: Int {
    every other: Int {
      rules.clash(unmarked, one, other) == rules.clash(plan, one, other)
    }
  }

  claim every runs: List<Run> {
    rules.is_feasible(unmarked, loose, crew, runs) == rules.is_feasible(plan, loose, crew, runs)
  }
}

pub proof fn marks_only_put_steps_off(plan: Plan, loose: LoosePlan, crew: Int) {
  require rules.is_workable(plan, loose), crew >= 1
  claim rules.is_workable(without_marks(plan), loose)
  claim rules.differ_only_by_marks(
    plan,
    of(without_marks(plan), loose, crew),
    of(plan, loose, crew),
  )

  spec unmarked = without_marks(plan)

  // So both timetables come from the same draft.
  prove identical(without_marks(unmarked), unmarked)
  if Draft.of(unmarked, loose, crew) returns first {
    if of(unmarked, loose, crew) returns plain {
      if of(plan, loose, crew) returns made { drafts_agree(plan, unmarked, first, plain, made) }
    }
  }
}

proof fn drafts_agree(plan: Plan, unmarked: Plan, first: Draft, plain: Timetable, made: Timetable) {
  require every step in unmarked.steps { not step.is_just_in_time }
  require first.runs.map(run => run.step).all_distinct(step => step)
  require comes_from(unmarked, first, plain), comes_from(plan, first, made)
  claim rules.differ_only_by_marks(plan, plain, made)

  prove every run in first.runs { runs_of(plain).has(run) }
}
