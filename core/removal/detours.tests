import loosen { Plan }
import ../recording
import ../../tests/model
import ../../tests/plans { interleaved, partly_needed_detour, random_detour, random_plan }

fn left_of(plan: Plan) -> List<Int> {
  numbers = NumberedPlan.of(plan)
  steps_left(numbers, recording.of(numbers)).list().map(index => Int(index))
}

test "what's left works, ends with the same facts, and has no run that changes nothing" {
  set_time_limit(120s)
  for seed in 0..2_000 {
    detour = partly_needed_detour(u64(seed), 4 + seed % 40, 3 + seed % 7)
    for plan in [detour, random_plan(u64(seed), seed % 30, 1 + seed % 7)] {
      left = left_of(plan)
      facts = List.filled_by(left.size + 1, done => Set.of(model.replay(plan, left[..done])))
      expect model.first_failure(plan, left) is none
      expect facts.last() == Set.of(model.replay(plan, model.recording(plan)))
      for to in 0..=left.size {
        for from in 0..to {
          expect left[from..to].any(index => plan.steps[index].must_keep)
            or facts[from] != facts[to]
        }
      }
    }
  }
}

test "a long, tangled detour is found among other work" {
  set_time_limit(120s)
  for seed in 0..50 {
    plan = interleaved(
      random_plan(u64(seed), 20, 5),
      random_detour(u64(seed), 100, 20 + seed),
      u64(seed),
    )
    expect left_of(plan).all(index => plan.steps[index].name != "wander")
  }
}
