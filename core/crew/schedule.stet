// Makes a timetable from a loosened plan, with no search.

part proofs/schedule

import ../audit
import ../loose_plan { LoosePlan }
import ../plan { Plan, without_marks }
import ./draft { Draft }
import ./putting_off
import ./rules { runs_of }
import ./slack
import ./slots { slots_of }
import ./timetable { BadDuration, Run, Timetable, TimetableRefusal, max_duration }

// Fails with the first reason why there can be no timetable.
pub fn check(plan: Plan, loose: LoosePlan, crew: Int) fails TimetableRefusal {
  claim succeeds == rules.can_be_timetabled(plan, loose, crew)
  claim if fails TimetableRefusal(refusal) { rules.is_first_refusal(plan, loose, crew, refusal) }
  claim never panics

  if crew < 1 { fail :no_crew }
  if audit.first_fault(plan, loose) is not none { fail :wrong_result }

  out_of_range = loose.kept.filter(index => not (1 <= plan.steps[index].duration <= max_duration))
  if out_of_range.min() is some(index) {
    step = plan.steps[index]
    fail :bad_duration(BadDuration { index, name: step.name, duration: step.duration })
  }
}

// Starts each step as soon as it can, puts off the marked ones, works out the slacks, and then
// describes the runs as slots.
pub fn of(plan: Plan, loose: LoosePlan, crew: Int) -> Timetable {
  proved require rules.is_workable(plan, loose), crew >= 1
  claim rules.is_feasible(plan, loose, crew, runs_of(result))
  claim rules.keeps_clashes_apart(plan, runs_of(result))
  claim rules.is_listed_by_start(runs_of(result))
  claim result.finish == rules.finish_of(runs_of(result))
  claim rules.is_lower_bound(plan, loose, crew, result.lower_bound)
  claim every at, slot in result.slots {
    rules.is_slack(plan, loose, runs_of(result), at, slot.slack)
  }

  claim rules.puts_off_every_marked_step(plan, loose, runs_of(result))
  claim comes_from(plan, Draft.of(without_marks(plan), loose, crew), result)
  claim never panics

  // The draft can't see the marks, so all that they can do is put steps off.
  unmarked = without_marks(plan)
  proof marks_change_no_rule(plan, unmarked, loose, crew)
  Draft { runs: early, lower_bound, chains, clashes } = Draft.of(unmarked, loose, crew)
  finish = early.map(run => run.end).max() else 0

  proof putting_off.a_timetable_can_be_put_off(plan, loose, crew, early, chains, clashes)
  runs = putting_off.put_off_marked(plan, early, finish, chains, clashes)
  proof putting_off.it_is_still_a_timetable(plan, loose, crew, early, runs, chains, clashes)
  proof putting_off.marked_steps_are_put_off(plan, loose, runs, chains, clashes)

  proof slack.tied_runs_take_turns(plan, loose, crew, runs, chains, clashes)
  slacks = slack.slacks_of(runs, finish, chains, clashes)
  proof slack.slacks_are_exact(plan, loose, runs, chains, clashes, slacks)

  slots = slots_of(plan, early, runs, slacks, chains, clashes)
  workers_used = Set.of(slots.filter_map(slot => slot.worker)).size
  made = Timetable { slots, finish, lower_bound, workers_used, crew }
  prove runs_of(made) == runs
  made
}
