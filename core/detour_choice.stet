// Decides whether a recorded detour stays. That's settled before the first turn, so it's the same
// at every effort.

import ./numbered { NumberedPlan }
import ./recording { works_as_recorded }
import ./removal/needless
import ./turns { Progress }

// Enough to finish the search of most small plans, in under a millisecond.
const trial_effort = 100_000

// The turn that every effort starts from. It has the detours out, unless they save steps. Its
// answer has had no search, so that no effort goes on steps that are about to be removed.
pub fn first_turn(plan: NumberedPlan) -> Progress {
  proved require works_as_recorded(plan)
  claim result.is_settled(plan)
  claim never panics

  recorded = recording.of(plan)
  direct = needless.remove_detours_first(plan, recorded)
    else return turns.start_with(plan, needless.remove(plan, recorded))
  plain = turns.start_with(plan, direct)
  shorter = needless.with_shortcuts(plan, recorded, direct) else return plain
  with_detours = turns.start_with(plan, shorter)
  if saves_steps(with_detours, plain, plan) { with_detours } else { plain }
}

// A search may find that the plain way needs no more steps after all. Changing to it then could add
// ordered pairs, which more effort must never do, so a short search on each settles it beforehand.
fn saves_steps(with_detours: Progress, plain: Progress, plan: NumberedPlan) -> Bool {
  proved require with_detours.is_settled(plan), plain.is_settled(plan)
  claim never panics

  if with_detours.loose.kept.size >= plain.loose.kept.size { return false }

  // A search that's cut short shows too little to give up a shorter answer for.
  rival = (copy plain).take_turns(plan, trial_effort)
  not rival.found.is_loosest
    or (copy with_detours).take_turns(plan, trial_effort).loose.kept.size < rival.loose.kept.size
}
