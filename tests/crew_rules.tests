// The rules for a timetable, tried on random plans against the model.

import loosen { partial_order, timetable }
import ./crew_model
import ./plans { random_plan, random_round, timed }

type StepCount = Int where 0 <= it <= 24
type FactCount = Int where 1 <= it <= 20
type Crew = Int where 1 <= it <= 5
type Longest = Int where 1 <= it <= loosen.max_duration

test "a timetable is the model's" (
  seed: u64,
  steps: StepCount,
  facts: FactCount,
  crew: Crew,
  longest: Longest,
) {
  recorded = random_plan(seed, steps, facts)
  loose = partial_order(recorded, effort: 10_000)
  for plan in [recorded, timed(recorded, seed, 3), timed(recorded, seed, longest)] {
    expect timetable(plan, loose, crew) == crew_model.timetable(plan, loose, crew)
  }
}

test "a long plan's timetable is the model's" {
  plan = timed(each(random_plan(1, 150, 40), random_round(1, 4, 5, 35)), 1, 6)
  loose = partial_order(plan, effort: 0)
  crew = each(1, 3, 20)
  expect timetable(plan, loose, crew) == crew_model.timetable(plan, loose, crew)
}

test "a step can overrun by its slack, and no more" (
  seed: u64,
  steps: StepCount,
  facts: FactCount,
  crew: Crew,
) {
  plan = timed(random_plan(seed, steps, facts), seed, 5)
  loose = partial_order(plan, effort: 10_000)
  made = timetable(plan, loose, crew)
  for slot in made.slots {
    for more in [0, 1] {
      finish = crew_model.finish_with_overrun(plan, loose, made.slots, slot.step, slot.slack + more)
      expect finish == made.finish + more
    }
  }
}
