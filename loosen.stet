// Takes a working sequence of steps, and finds the few orderings among them that really matter.

pub module

import ./core/audit
import ./core/crew/rules { runs_of }
import ./core/crew/schedule
import ./core/crew/timetable as timetables
import ./core/explanation
import ./core/loose_plan
import ./core/plan as plans
import ./core/promises
import ./core/proposal
import ./core/search

pub type Plan = plans.Plan
pub type Step = plans.Step
pub type Condition = plans.Condition
pub type Refusal = plans.Refusal
pub type FailedStep = plans.FailedStep

pub type LoosePlan = loose_plan.LoosePlan
pub type Ordering = loose_plan.Ordering
pub type Reason = loose_plan.Reason
pub type Link = loose_plan.Link
pub type Supplier = loose_plan.Supplier
pub type Consumer = loose_plan.Consumer

pub type Timetable = timetables.Timetable
pub type Slot = timetables.Slot
pub type Holdup = timetables.Holdup
pub type Clash = timetables.Clash
pub type TimetableRefusal = timetables.TimetableRefusal
pub type BadDuration = timetables.BadDuration

// A second or two for each search.
pub const default_effort = search.default_effort

// The order of this many steps would take over a petabyte, and not many more would overflow a list.
pub const max_steps = 100_000_000

// The longest that a step of a timetable can take.
pub const max_duration = timetables.max_duration

// Returns a partial order of the steps that a plan needs, or refuses a plan that doesn't work as
// it's recorded.
//
// Finding the loosest order is NP-hard, so `effort` limits the search for it. It counts work and
// not time, so a call always gives the same answer, and more of it never gives a worse one. The
// count starts again if loosening shows that more steps are needless.
pub fn partial_order(plan: Plan, effort: Size = default_effort) -> LoosePlan fails Refusal {
  require plan.steps.size <= max_steps

  // Every plan that works gets a result, and every other gets a refusal.
  claim terminates
  claim never panics
  claim succeeds == plan.works(range_list(0, plan.steps.size))
  claim if fails Refusal(refusal) { plan.first_fails_with(refusal) }

  // Some sequence follows the result, and every one that does so works.
  claim if succeeds { result.is_followed_by(result.kept) }
  claim if succeeds {
    every sequence: List<Int> {
      if result.is_followed_by(sequence) { plan.works(sequence) }
    }
  }

  // Each requirement has one link, which no such sequence cuts, and the reasons cite those links.
  claim if succeeds { promises.has_one_link_each(plan, result) }
  claim if succeeds {
    every link in result.links { promises.is_protected(plan, result, link) }
  }

  claim if succeeds {
    every sequence: List<Int> {
      if result.is_followed_by(sequence) {
        every link in result.links { promises.lasts(plan, sequence, link) }
      }
    }
  }

  claim if succeeds { promises.has_true_reasons(plan, result) }

  // No step is lost, and none is kept for nothing.
  claim if succeeds { promises.lists_each_step_once(plan, result) }
  claim if succeeds { promises.keeps_what_serves(plan, result) }

  // The orderings are the fewest that give this order, and the count of pairs is theirs.
  claim if succeeds { promises.has_listed_orderings(result) }
  claim if succeeds { promises.has_no_spare_ordering(result) }
  claim if succeeds { result.ordered_pairs == promises.ordered_pairs(result) }

  // A stage's steps don't get in each other's way, and running the stages in turn always works.
  claim if succeeds { promises.has_earliest_stages(result) }
  claim if succeeds {
    every stage in result.stages { promises.can_run_together(plan, result, stage) }
  }

  claim if succeeds {
    every sequence: List<Int> {
      if promises.goes_by_stages(result, sequence) { plan.works(sequence) }
    }
  }

  plan.check()
  loose = proposal.propose(plan, effort)
  if audit.first_fault(plan, loose) is some(fault) { panic("the search went wrong: {fault}") }

  proof promises.stages_are_parallel(plan, loose)
  prove every sequence: List<Int> {
    if promises.goes_by_stages(loose, sequence) { loose.is_followed_by(sequence) }
  } by {
    promises.stages_follow_the_order(plan, loose, sequence)
  }

  prove every sequence: List<Int> {
    if loose.is_followed_by(sequence) {
      plan.works(sequence) and every link in loose.links { promises.lasts(plan, sequence, link) }
    }
  } by {
    promises.protected_links_work(plan, loose, sequence)
  }

  loose
}

// For one plan, more effort never gives more steps, nor as many steps with more ordered pairs.
pub proof fn more_effort_is_never_worse(plan: Plan, less: Size, more: Size) {
  require plan.steps.size <= max_steps, plan.works(range_list(0, plan.steps.size)), less <= more
  claim not partial_order(plan, more).is_worse_than(partial_order(plan, less))

  proposal.more_effort_is_no_worse(plan, less, more)
}

// Describes what `partial_order` returned for this plan, for people to read. Steps are numbered
// from 1, as they are in a refusal's message.
pub fn explain(plan: Plan, loose: LoosePlan) -> Text { explanation.of(plan, loose) }

// Says who does each kept step, and when, given what `partial_order` returned for this plan.
// There's no new search, so one result serves for any crew and any durations.
//
// Steps start as soon as they can, longest tail first, which may miss the earliest finish. Those
// that are marked as just in time are then put off for as long as they can be.
pub fn timetable(plan: Plan, loose: LoosePlan, crew: Int) -> Timetable fails TimetableRefusal {
  require plan.steps.size <= max_steps

  // It's refused for the first reason that applies, and only if one does.
  claim terminates
  claim never panics
  claim succeeds == rules.can_be_timetabled(plan, loose, crew)
  claim if fails TimetableRefusal(refusal) { rules.is_first_refusal(plan, loose, crew, refusal) }

  // Each kept step runs once, in order, with a worker of its own and clear of any that it clashes
  // with.
  claim if succeeds { rules.is_feasible(plan, loose, crew, runs_of(result)) }
  claim if succeeds { rules.keeps_clashes_apart(plan, runs_of(result)) }
  claim if succeeds { rules.is_listed_by_start(runs_of(result)) }
  claim if succeeds { result.finish == rules.finish_of(runs_of(result)) }

  // Following it works, whenever in its run each step takes effect.
  claim if succeeds { rules.spoils_no_running_step(plan, runs_of(result)) }
  claim if succeeds {
    every sequence: List<Int> {
      if rules.could_happen(runs_of(result), sequence) { plan.works(sequence) }
    }
  }

  // We finish on time if one step overruns by its slack, and not if it overruns by more.
  claim if succeeds {
    every at, slot in result.slots { rules.is_slack(plan, loose, runs_of(result), at, slot.slack) }
  }

  // No timetable that keeps these orderings with this crew finishes before the lower bound.
  claim if succeeds { rules.is_lower_bound(plan, loose, crew, result.lower_bound) }

  // No marked step could be put off any further.
  claim if succeeds {
    rules.puts_off_every_marked_step(plan, loose, runs_of(result))
  }

  schedule.check(plan, loose, crew)
  proof pigeonhole_in_range(loose.kept, index => index, 0, plan.steps.size)
  made = schedule.of(plan, loose, crew)
  proof rules.following_works(plan, loose, runs_of(made))
  made
}

// Marks never change the finish, the lower bound, who does which step, or when an unmarked step
// runs, and never make a step start earlier. A step says `just_in_time` exactly when they moved it.
pub proof fn marks_only_put_steps_off(plan: Plan, loose: LoosePlan, crew: Int) {
  require plan.steps.size <= max_steps, rules.can_be_timetabled(plan, loose, crew)
  claim rules.differ_only_by_marks(
    plan,
    timetable(plans.without_marks(plan), loose, crew),
    timetable(plan, loose, crew),
  )

  pigeonhole_in_range(loose.kept, index => index, 0, plan.steps.size)
  schedule.marks_only_put_steps_off(plan, loose, crew)
}
