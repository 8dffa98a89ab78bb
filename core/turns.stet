// Loosening moves steps, which can leave more of them needless, so the two jobs take turns.
//
// A turn depends only on the one before, and never makes the answer worse. Effort decides nothing
// but how many turns are taken, which is why more of it can't do harm.

part proofs/turns

import bitset { BitSet }
import ./answer
import ./loose_plan { LoosePlan }
import ./numbered { NumberedPlan }
import ./order { max_size }
import ./plan { Plan }
import ./problem { Problem }
import ./promises
import ./removal/needless
import ./search { Found }
import ./sequences { is_needed }

// Enough to finish the search of most small plans, in under a millisecond.
const trial_effort = 100_000

// The steps that are left, the search on those, and the answer if no more turns are taken.
type Progress { problem: Problem, found: Found, loose: LoosePlan }

pub spec fn can_loosen(source: Plan) -> Bool {
  source.works(range_list(0, source.steps.size)) and source.steps.size + 2 <= max_size
}

pub fn propose(source: Plan, effort: Size) -> LoosePlan {
  proved require can_loosen(source)
  claim promises.are_kept(source, result)
  claim never panics

  // This is what lets `more_effort_is_no_worse` compare two calls.
  claim NumberedPlan.of(source) returns _, first_turn(NumberedPlan.of(source)) returns _
  claim result
    == last_turn(NumberedPlan.of(source), first_turn(NumberedPlan.of(source)), effort).loose

  plan = NumberedPlan.of(source)
  proof numbering_works(source, plan)
  progress = first_turn(plan).take_turns(plan, effort)
  proof settled_keeps_promises(source, plan, progress)
  progress.loose
}

fn Progress.take_turns(take self, plan: NumberedPlan, effort: Size) -> Progress {
  proved require @is_settled(plan)
  claim result.is_settled(plan), result.loose == last_turn(plan, old self, effort).loose
  claim never panics

  spec first = self
  var progress = self
  while progress.found.next_checkpoint() <= effort {
    // Any turn's answer is fit to return.
    invariant progress.is_settled(plan)
    invariant last_turn(plan, progress, effort).loose == last_turn(plan, first, effort).loose
    decreases (progress.problem.sequence.size, Size.largest() - progress.found.effort_spent)

    progress = progress.next_turn(plan) else break
  }

  progress
}

// This turn's answer has had no search, so that no effort goes on steps that are about to be
// removed.
fn first_turn(plan: NumberedPlan) -> Progress {
  proved require works_as_recorded(plan)
  claim result.is_settled(plan)
  claim never panics

  recorded = recording(plan)
  direct = needless.remove_detours_first(plan, recorded)
    else return first_turn_with(plan, needless.remove(plan, recorded))
  plain = first_turn_with(plan, direct)
  shorter = needless.with_shortcuts(plan, recorded, direct) else return plain
  with_detours = first_turn_with(plan, shorter)
  if with_detours.saves_steps_over(plain, plan) { with_detours } else { plain }
}

// A search may find that the other way needs no more steps after all. Changing to it then could add
// ordered pairs, which more effort must never do, so a short search on each settles it beforehand.
fn Progress.saves_steps_over(self, other: Progress, plan: NumberedPlan) -> Bool {
  proved require @is_settled(plan), other.is_settled(plan)
  claim never panics

  if @loose.kept.size >= other.loose.kept.size { return false }

  // A search that's cut short shows too little to give up a shorter answer for.
  rival = (copy other).take_turns(plan, trial_effort)
  not rival.found.is_loosest
    or (copy self).take_turns(plan, trial_effort).loose.kept.size < rival.loose.kept.size
}

fn first_turn_with(plan: NumberedPlan, kept: [Size]) -> Progress {
  proved require works_as_recorded(plan), plan.is_carried_out_by(kept), kept.size <= plan.steps.size
  claim result.is_settled(plan)
  claim never panics

  (problem, found) = begin(plan, Problem.new(plan, kept), next_window: 0)
  settle(plan, problem, found)
}

fn recording(plan: NumberedPlan) -> List<Size> {
  claim is_recording(plan, result)

  List.filled_by(plan.steps.size, index => Size(index))
}

// Begins a search on the steps that are left. Removing steps opens the way to other suppliers, so
// this goes back to the recorded ones unless the others are strictly looser. A search only ever
// finds fewer pairs, so that stays true however far it goes.
fn begin(plan: NumberedPlan, take problem: Problem, next_window: Size) -> (Problem, Found) {
  proved require works_as_recorded(plan), problem.is_of(plan)
  claim result.0.is_of(plan), result.0.is_solved_by(result.1.solution)
  claim result.0.sequence.size <= (old problem).sequence.size
  claim never panics

  found = search.begin(problem, next_window)
  all = recording(plan)
  if sequences.part_with(BitSet.of(problem.sequence), plan, all) is some(part) {
    proof pigeonhole(part, index => index, problem.sequence)
    recorded = Problem.new(plan, all).with_only(plan, part)
    as_recorded = search.begin(recorded, next_window)
    if as_recorded.solution.order.pairs <= found.solution.order.pairs {
      return (recorded, as_recorded)
    }
  }

  (problem, found)
}

// Searches up to the next checkpoint. Returns none if there's nothing left to search for.
fn Progress.next_turn(self, plan: NumberedPlan) -> Progress? {
  proved require @is_settled(plan), @found.next_checkpoint() <= Size.largest()
  claim if result is some(next) {
    next.is_settled(plan) and next.is_further_than(self) and not next.loose.is_worse_than(@loose)
  }

  claim never panics

  if @found.is_loosest { return none }
  var found = copy @found
  found.search_until(@problem, @found.next_checkpoint())
  if found.solution.order.pairs >= @found.solution.order.pairs {
    // The order stands, and has already been looked at for needless steps.
    found.solution = copy @found.solution
    if not found.is_loosest { return Progress { ..copy self, found } }
  }

  settle(plan, copy @problem, found)
}

// Removes the steps that an order shows to be needless, until it shows none. If any go, a new
// search begins on the rest.
fn settle(plan: NumberedPlan, take problem: Problem, take found: Found) -> Progress {
  proved require works_as_recorded(plan), problem.is_of(plan), problem.is_solved_by(found.solution)
  claim result.is_settled(plan)
  claim result.problem.sequence.size < (old problem).sequence.size
    or (result.problem.sequence.size == (old problem).sequence.size and result.found == old found)
  claim never panics

  loop {
    // The steps that are left still work, and include all that have to be kept.
    invariant problem.is_of(plan), problem.is_solved_by(found.solution)
    decreases problem.sequence.size

    loose = answer.of(plan, problem, found.solution, found.is_loosest)
    kept = loose.kept.map(index => Size(index))
    proof answer.kept_carries_it_out(loose, plan, problem, found.solution, kept)
    shorter = needless.remove(plan, kept)
    if shorter.size == kept.size { return Progress { problem, found, loose } }
    rest = problem.narrowed(plan, found.solution, shorter)

    // Going back to the first window each time would starve the end of a large plan.
    (problem, found) = begin(plan, rest, found.round.next_window)
  }
}
