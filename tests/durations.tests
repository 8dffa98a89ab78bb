// Loosening takes no notice of durations, or of which steps are unattended or just in time.

import loosen { LoosePlan, Plan, Refusal, explain, partial_order }
import random
import ./plans { marked, random_plan, shuffled, timed }

type Outcome = loosened((LoosePlan, Text)) | refused(Refusal)

fn outcome_of(plan: Plan) -> Outcome {
  loose = partial_order(plan) catch refusal { return :refused(refusal) }
  :loosened((loose, explain(plan, loose)))
}

test "any durations leave the result, its explanation and a refusal as they were" (
  seed: u64,
  any_duration: Int,
) {
  working = random_plan(seed, 8, 3)
  var rng = random.new(seed)
  for plan in [working, shuffled(working, seed)] {
    var changed = timed(plan, seed, 9)
    changed.steps[rng.below(8)].duration = any_duration
    expect outcome_of(changed) == outcome_of(plan)
  }
}

test "marks leave the result, its explanation and a refusal as they were" (seed: u64) {
  working = random_plan(seed, 8, 3)

  // This one has copies of a step that differ only in their marks.
  repeated = Plan { ..working, steps: working.steps.flat_map(step => [step, step]) }
  for plan in [working, shuffled(working, seed), repeated] {
    expect outcome_of(marked(plan, seed, 50)) == outcome_of(plan)
  }
}
