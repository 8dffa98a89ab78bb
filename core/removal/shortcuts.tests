import ./sweeps
import ../recording
import ../../tests/model
import ../../tests/plans { joined, random_plan }

// The caller drops a wrong answer in silence, so nothing else would show one.
test "the best of two ways works, and is no longer than either" {
  set_time_limit(120s)
  var beat_both = 0
  for seed in 0..300 {
    plan =
      joined(List.filled_by(12, n => random_plan(u64(12 * seed + n), seed % 150, 1 + seed % 23)))
    numbers = NumberedPlan.of(plan)
    recorded = recording.of(numbers)
    one = sweeps.steps_left(:forward, numbers, recorded)
    other = sweeps.steps_left(:backward, numbers, recorded)
    best = taken(numbers, one, other)
    expect model.first_failure(plan, best.list().map(index => Int(index))) is none
    expect best.count() <= other.count()
      and (best.count() < one.count() or best.list() == one.list())
    if best.count() < min(one.count(), other.count()) { beat_both += 1 }
  }

  expect beat_both > 20
}
