import ../numbered { NumberedPlan }
import ../recording
import ../../tests/model
import ../../tests/plans { partly_needed_detour, random_plan }

// The caller drops a wrong answer in silence, so nothing else would show one.
test "what's left still works, and has each step that has to be kept" {
  set_time_limit(120s)
  for seed in 0..2_000 {
    detour = partly_needed_detour(u64(seed), 4 + seed % 13, 3 + seed % 4)
    for plan in [detour, random_plan(u64(seed), seed % 30, 1 + seed % 7)] {
      numbers = NumberedPlan.of(plan)
      recorded = recording.of(numbers)
      var lines = Timelines.new(numbers, recorded), failed = DeadEnds<Size>.new()
      found = remove_from(edit lines, edit failed)
      rest = model.recording(plan).filter(index => not found.has(index))
      expect model.first_failure(plan, rest) is none
      expect found.all(index => not plan.steps[index].must_keep)
    }
  }
}
