import ../numbered { NumberedPlan }
import ../../tests/model
import ../../tests/plans { random_detour, random_plan }

// The caller drops a wrong answer in silence, so nothing else would show one.
test "what's left still works, and has each step that has to be kept" {
  set_time_limit(120s)
  for seed in 0..2_000 {
    var detour = random_detour(u64(seed), 4 + seed % 13, 3 + seed % 4)
    detour.steps[detour.steps.size / 2].must_keep = true
    for plan in [detour, random_plan(u64(seed), seed % 30, 1 + seed % 7)] {
      numbers = NumberedPlan.of(plan)
      recorded = List.filled_by(plan.steps.size, index => Size(index))
      var lines = Timelines.new(numbers, recorded), failed = DeadEnds<Size>.new()
      found = remove_from(edit lines, edit failed)
      rest = List.filled_by(plan.steps.size, index => index).filter(index => not found.has(index))
      expect model.first_failure(plan, rest) is none
      expect found.all(index => not plan.steps[index].must_keep)
    }
  }
}
