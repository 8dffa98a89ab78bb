// The rules for a timetable, tried on random plans against the model.

import loosen { LoosePlan, Plan, Slot, Timetable, partial_order, timetable }
import random
import ./crew_model
import ./model
import ./plans { all_plans_of, all_step_lists, marked, random_plan, random_round, timed }

type FewSteps = Int where 0 <= it <= 6
type StepCount = Int where 0 <= it <= 24
type FactCount = Int where 1 <= it <= 20
type Crew = Int where 1 <= it <= 5
type Longest = Int where 1 <= it <= loosen.max_duration

test "a timetable is the model's" (
  seed: u64,
  steps: StepCount,
  facts: FactCount,
  crew: Crew,
  longest: Longest,
) {
  recorded = random_plan(seed, steps, facts)
  loose = partial_order(recorded, effort: 10_000)
  for plan in [recorded, timed(recorded, seed, 3), timed(recorded, seed, longest)] {
    for percent in [0, 50, 100] {
      given = marked(plan, seed, percent)
      expect timetable(given, loose, crew) == crew_model.timetable(given, loose, crew)
    }
  }
}

test "a long plan's timetable is the model's" {
  unmarked = timed(each(random_plan(1, 150, 40), random_round(1, 4, 5, 35)), 1, 6)
  plan = marked(unmarked, 1, each(0, 70))
  loose = partial_order(plan, effort: 0)
  crew = each(1, 3, 20)
  expect timetable(plan, loose, crew) == crew_model.timetable(plan, loose, crew)
}

test "a step can overrun by its slack, and no more" (
  seed: u64,
  steps: StepCount,
  facts: FactCount,
  crew: Crew,
) {
  plan = timed(random_plan(seed, steps, facts), seed, 5)
  loose = partial_order(plan, effort: 10_000)
  for made in [timetable(plan, loose, crew), timetable(marked(plan, seed, 50), loose, crew)] {
    for slot in made.slots {
      for more in [0, 1] {
        extra = slot.slack + more
        finish = crew_model.finish_with_overrun(plan, loose, made.slots, slot.step, extra)
        expect finish == made.finish + more
      }
    }
  }
}

// Follows a timetable. Each step's effects come at a random time, after its start and by its end.
fn expect_safe(plan: Plan, loose: LoosePlan, crew: Int, seed: u64) {
  slots = timetable(plan, loose, crew).slots
  expect loose.allows(slots.map(slot => slot.step))

  var rng = random.new(seed), effects = List<(Int, Int)>()
  for slot in slots {
    effects.push((slot.end - rng.below(slot.end - slot.start), slot.step))
  }

  rng.shuffle(edit effects)
  effects.sort_by(((time, _)) => time)

  for slot in slots {
    step = plan.steps[slot.step]
    expect slot.end - slot.start == step.duration
    expect (slot.worker is none) == step.is_unattended and 0 <= (slot.worker else 0) < crew
    for now in slot.start..slot.end {
      by_others = effects.filter(((time, index)) => time <= now and index != slot.step)
      expect model.meets(model.replay(plan, steps_of(by_others)), model.requirements(step))
    }

    for other in slots.filter(other => other.step != slot.step and overlap(slot, other)) {
      expect slot.worker is none or slot.worker != other.worker
      expect not crew_model.clash(plan, slot.step, other.step)
      expect not model.awaited(loose, slot.step).has(other.step)
    }
  }

  at_the_end = model.replay(plan, steps_of(effects))
  expect model.meets(at_the_end, model.conditions(plan.goal, plan.goal_absent))
}

fn overlap(one: Slot, other: Slot) -> Bool { max(one.start, other.start) < min(one.end, other.end) }

fn steps_of(effects: [(Int, Int)]) -> List<Int> { effects.map(((_, index)) => index) }

test "following a timetable works" (seed: u64, steps: StepCount, facts: FactCount, crew: Crew) {
  plan = timed(random_plan(seed, steps, facts), seed, 4)
  loose = partial_order(plan, effort: 10_000)
  for percent in [0, 50, 100] { expect_safe(marked(plan, seed, percent), loose, crew, seed) }
}

test "following a timetable works for every plan of two steps on one fact" {
  for seed, recorded in all_step_lists(2).flat_map(steps => all_plans_of(steps)) {
    loose = partial_order(recorded) catch _ { continue }
    plan = timed(recorded, u64(seed), 3)
    for given in [plan, marked(plan, u64(seed), 100)] { expect_safe(given, loose, 2, u64(seed)) }
  }
}

test "no timetable beats the lower bound, even if it ignores clashes" (
  seed: u64,
  steps: FewSteps,
  facts: FactCount,
  crew: Crew,
) {
  plan = timed(random_plan(seed, steps, facts), seed, 9)
  loose = partial_order(plan)
  made = timetable(plan, loose, crew)
  expect made.lower_bound <= crew_model.earliest_finish(plan, loose, crew) <= made.finish
}

test "marks only make marked steps later, and exactly those that moved say so" (
  seed: u64,
  steps: StepCount,
  facts: FactCount,
  crew: Crew,
) {
  unmarked = timed(random_plan(seed, steps, facts), seed, 5)
  plan = marked(unmarked, seed, 60)
  loose = partial_order(plan, effort: 10_000)
  (before, after) = (timetable(unmarked, loose, crew), timetable(plan, loose, crew))
  expect Timetable { ..after, slots: before.slots } == before
  expect after.slots.size == before.slots.size
  for slot in after.slots {
    was = before.slots.first_where(other => other.step == slot.step) else panic("it's kept")
    expect slot.worker == was.worker and slot.start >= was.start
    expect plan.steps[slot.step].is_just_in_time or slot.start == was.start
    expect (slot.held_up_by == :just_in_time) == (slot.start != was.start)
  }
}

test "no marked step has room at any later time" (
  seed: u64,
  steps: StepCount,
  facts: FactCount,
  crew: Crew,
) {
  plan = marked(timed(random_plan(seed, steps, facts), seed, 5), seed, 60)
  loose = partial_order(plan, effort: 10_000)
  made = timetable(plan, loose, crew)
  for slot in made.slots.filter(slot => plan.steps[slot.step].is_just_in_time) {
    waiting = made.slots.filter(other => model.awaited(loose, other.step).has(slot.step))
    target = waiting.map(other => other.start).min() else made.finish
    for delay in 1..=target - slot.end {
      later = Slot { ..slot, start: slot.start + delay, end: slot.end + delay }
      expect not crew_model.has_room(plan, made.slots, later)
    }
  }
}
