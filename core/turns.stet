// Loosening moves steps, which can leave more of them needless, so the two jobs take turns.
//
// A turn depends only on the one before, and never makes the answer worse. Effort decides nothing
// but how many turns are taken, which is why more of it can't do harm.

part proofs/turns

import ./answer
import ./loose_plan { LoosePlan }
import ./numbered { NumberedPlan }
import ./plan { Plan }
import ./problem { Problem }
import ./promises
import ./recording { works_as_recorded }
import ./removal/needless
import ./search { Found }
import ./sequences { is_needed }

// The steps that are left, the search on those, and the answer if no more turns are taken.
pub type Progress { problem: Problem, pub readonly found: Found, pub readonly loose: LoosePlan }

// Begins on a working part of the recording, with no effort spent.
pub fn start_with(plan: NumberedPlan, kept: [Size]) -> Progress {
  proved require works_as_recorded(plan), plan.is_carried_out_by(kept), kept.size <= plan.steps.size
  claim result.is_settled(plan)
  claim never panics

  fresh = Problem.new(plan, kept)
  begun = search.begin(fresh, next_window: 0)
  (problem, found) = recording.restore_suppliers(plan, fresh, begun)
  settle(plan, problem, found)
}

pub fn Progress.take_turns(take self, plan: NumberedPlan, effort: Size) -> Progress {
  proved require @is_settled(plan)
  claim result.is_settled(plan), result.loose == last_turn(plan, old self, effort).loose
  claim never panics

  spec first = self
  var progress = self
  while progress.found.next_checkpoint() <= effort {
    // Any turn's answer is fit to return.
    invariant progress.is_settled(plan)
    invariant last_turn(plan, progress, effort).loose == last_turn(plan, first, effort).loose
    decreases (progress.problem.sequence.size, Size.largest() - progress.found.effort_spent)

    progress = progress.next_turn(plan) else break
  }

  progress
}

// Searches up to the next checkpoint. Returns none if there's nothing left to search for.
fn Progress.next_turn(self, plan: NumberedPlan) -> Progress? {
  proved require @is_settled(plan), @found.next_checkpoint() <= Size.largest()
  claim if result is some(next) {
    next.is_settled(plan) and next.is_further_than(self) and not next.loose.is_worse_than(@loose)
  }

  claim never panics

  if @found.is_loosest { return none }
  var found = copy @found
  found.search_until(@problem, @found.next_checkpoint())
  if found.solution.order.pairs >= @found.solution.order.pairs {
    // The order stands, and has already been looked at for needless steps.
    found.solution = copy @found.solution
    if not found.is_loosest { return Progress { ..copy self, found } }
  }

  settle(plan, copy @problem, found)
}

// Removes the steps that an order shows to be needless, until it shows none. If any go, a new
// search begins on the rest.
fn settle(plan: NumberedPlan, take problem: Problem, take found: Found) -> Progress {
  proved require works_as_recorded(plan), problem.is_of(plan), problem.is_solved_by(found.solution)
  claim result.is_settled(plan)
  claim result.problem.sequence.size < (old problem).sequence.size
    or (result.problem.sequence.size == (old problem).sequence.size and result.found == old found)
  claim never panics

  loop {
    // The steps that are left still work, and include all that have to be kept.
    invariant problem.is_of(plan), problem.is_solved_by(found.solution)
    decreases problem.sequence.size

    loose = answer.of(plan, problem, found.solution, found.is_loosest)
    kept = loose.kept.map(index => Size(index))
    proof answer.kept_carries_it_out(loose, plan, problem, found.solution, kept)
    shorter = needless.remove(plan, kept)
    if shorter.size == kept.size { return Progress { problem, found, loose } }
    rest = problem.narrowed(plan, shorter, :chosen_in(found.solution))

    // Going back to the first window each time would starve the end of a large plan.
    begun = search.begin(rest, found.round.next_window)
    (problem, found) = recording.restore_suppliers(plan, rest, begun)
  }
}
