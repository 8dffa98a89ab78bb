import ../recording
import ../../tests/model
import ../../tests/plans { partly_needed_detour, random_plan }

// The caller drops a wrong answer in silence. A fresh start has no dead ends, so it would find
// whatever a stale one had hidden.
test "what's left still works, and a fresh start removes no more" {
  set_time_limit(120s)
  direction = each(Direction.all)
  for seed in 0..2_000 {
    detour = partly_needed_detour(u64(seed), 4 + seed % 40, 3 + seed % 9)
    for plan in [detour, random_plan(u64(seed), seed % 60, 1 + seed % 11)] {
      numbers = NumberedPlan.of(plan)
      recorded = recording.of(numbers)
      left = steps_left(direction, numbers, recorded).list()
      expect model.first_failure(plan, left.map(index => Int(index))) is none
      expect recorded.all(index => left.has(index) or not plan.steps[index].must_keep)
      expect steps_left(direction, numbers, left).list() == left
    }
  }
}
