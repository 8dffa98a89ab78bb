// Loosening takes no notice of durations, or of which steps are unattended.

import loosen { LoosePlan, Plan, Refusal, explain, partial_order }
import random
import ./plans { random_plan, timed }

type Outcome = loosened((LoosePlan, Text)) | refused(Refusal)

fn outcome_of(plan: Plan) -> Outcome {
  loose = partial_order(plan) catch refusal { return :refused(refusal) }
  :loosened((loose, explain(plan, loose)))
}

test "any durations leave the result, its explanation and a refusal as they were" (
  seed: u64,
  any_duration: Int,
) {
  working = random_plan(seed, 8, 3)
  var shuffled = copy working, rng = random.new(seed)
  rng.shuffle(edit shuffled.steps)
  for plan in [working, shuffled] {
    var changed = timed(plan, seed, 9)
    changed.steps[rng.below(8)].duration = any_duration
    expect outcome_of(changed) == outcome_of(plan)
  }
}
