import loosen { Plan }
import ../../tests/model
import ../../tests/plans { interleaved, random_detour, random_plan }

// The facts before each step, and at the end.
fn states(plan: Plan, sequence: [Int]) -> List<Set<Text>> {
  var found: List<Set<Text>> = [Set.of(plan.start)]
  for at, index in sequence {
    found.push(Set.of(model.facts_after(found[at].keys(), plan.steps[index])))
  }

  found
}

fn left_of(plan: Plan) -> List<Int> {
  recorded = List.filled_by(plan.steps.size, index => Size(index))
  steps_left(NumberedPlan.of(plan), recorded).list().map(index => Int(index))
}

test "what's left works, ends with the same facts, and has no run that changes nothing" {
  set_time_limit(120s)
  for seed in 0..2_000 {
    var detour = random_detour(u64(seed), 4 + seed % 40, 3 + seed % 7)
    detour.steps[detour.steps.size / 2].must_keep = true
    for plan in [detour, random_plan(u64(seed), seed % 30, 1 + seed % 7)] {
      left = left_of(plan)
      facts = states(plan, left)
      expect model.first_failure(plan, left) is none
      expect facts.last() == states(plan, List.filled_by(plan.steps.size, index => index)).last()
      for to in 0..=left.size {
        for from in 0..to {
          expect left[from..to].any(index => plan.steps[index].must_keep)
            or facts[from] != facts[to]
        }
      }
    }
  }
}

test "a long, tangled detour is found among other work" {
  set_time_limit(120s)
  for seed in 0..50 {
    plan = interleaved(
      random_plan(u64(seed), 20, 5),
      random_detour(u64(seed), 100, 20 + seed),
      u64(seed),
    )
    expect left_of(plan).all(index => plan.steps[index].name != "wander")
  }
}
