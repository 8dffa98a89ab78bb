// Loosens a working plan: numbers its facts, chooses the steps to start from, and then takes as
// many turns as the effort allows. The audit checks the answer afterward.

import ./detour_choice { first_turn }
import ./loose_plan { LoosePlan }
import ./numbered { NumberedPlan }
import ./order { max_size }
import ./plan { Plan }
import ./promises
import ./recording { is_recording, works_as_recorded }
import ./turns { last_turn, more_turns_are_no_worse, settled_keeps_promises }

pub spec fn can_loosen(source: Plan) -> Bool {
  source.works(range_list(0, source.steps.size)) and source.steps.size + 2 <= max_size
}

pub fn propose(source: Plan, effort: Size) -> LoosePlan {
  proved require can_loosen(source)
  claim promises.are_kept(source, result)
  claim never panics

  // This is what lets `more_effort_is_no_worse` compare two calls.
  claim NumberedPlan.of(source) returns _, first_turn(NumberedPlan.of(source)) returns _
  claim result
    == last_turn(NumberedPlan.of(source), first_turn(NumberedPlan.of(source)), effort).loose

  plan = NumberedPlan.of(source)
  proof numbering_works(source, plan)
  progress = first_turn(plan).take_turns(plan, effort)
  proof settled_keeps_promises(source, plan, progress)
  progress.loose
}

pub proof fn more_effort_is_no_worse(source: Plan, less: Size, more: Size) {
  require can_loosen(source), less <= more
  claim not propose(source, more).is_worse_than(propose(source, less))

  if NumberedPlan.of(source) returns plan {
    numbering_works(source, plan)
    if first_turn(plan) returns first { more_turns_are_no_worse(plan, first, less, more) }
  }
}

proof fn numbering_works(source: Plan, plan: NumberedPlan) {
  require can_loosen(source), plan.stands_for(source)
  claim works_as_recorded(plan)

  prove every recorded: List<Size> {
    if is_recording(plan, recorded) { plan.is_carried_out_by(recorded) }
  } by {
    numbered.works_alike(plan, source, recorded)
  }
}
