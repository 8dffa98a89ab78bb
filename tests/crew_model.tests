// A slow and obvious timetable, which follows the rules in README.md word for word.

import loosen { Clash, Holdup, LoosePlan, Plan, Slot, Step, Timetable }
import ./model

pub fn timetable(plan: Plan, loose: LoosePlan, crew: Int) -> Timetable {
  early = started(plan, loose, crew)
  slots = put_off(plan, loose, early)
  work = loose.kept
    .map(step => plan.steps[step])
    .filter(step => not step.is_unattended)
    .sum(step => step.duration)
  Timetable {
    slots: slots.map(slot => Slot {
      ..slot,
      slack: slack(plan, loose, slots, slot.step),
      held_up_by: if early.has(slot) { holdup(plan, loose, slots, slot) } else { :just_in_time },
    }),
    finish: finish_of(slots),
    lower_bound: max(tails(plan, loose).values().max() else 0, (work + crew - 1) / crew),
    workers_used: everyone(crew).count(worker => slots.any(slot => slot.worker == worker)),
    crew,
  }
}

fn everyone(crew: Int) -> List<Int> { List.filled_by(crew, worker => Int(worker)) }

fn finish_of(slots: [Slot]) -> Int { slots.map(slot => slot.end).max() else 0 }

fn taken_from(one: Step, other: Step) -> List<Text> {
  (other.adds + other.needs).filter(fact => one.removes.has(fact))
}

fn clashing_facts(plan: Plan, one: Int, other: Int) -> List<Text> {
  taken_from(plan.steps[one], plan.steps[other]) + taken_from(plan.steps[other], plan.steps[one])
}

pub fn clash(plan: Plan, one: Int, other: Int) -> Bool {
  not clashing_facts(plan, one, other).is_empty()
}

fn tails(plan: Plan, loose: LoosePlan) -> Map<Int, Int> {
  earlier = Map.of(loose.kept, step => (step, model.steps_before(loose, step)))
  var found = Map<Int, Int>()
  for step in reverse loose.kept {
    after = loose.kept.filter(other => earlier[other].has(step)).map(other => found[other])
    found[step] = plan.steps[step].duration + (after.max() else 0)
  }

  found
}

fn started(plan: Plan, loose: LoosePlan, crew: Int) -> List<Slot> {
  tail = tails(plan, loose)
  in_turn = loose.kept.sorted().sorted_by(step => -tail[step])
  var slots = List<Slot>(), now = 0
  loop {
    for step in in_turn {
      if slots.any(slot => slot.step == step) { continue }
      running = slots.filter(slot => slot.end > now)
      is_met = model.awaited(loose, step)
        .all(first => slots.any(slot => slot.step == first and slot.end <= now))
      if not is_met or running.any(slot => clash(plan, slot.step, step)) { continue }

      Step { name, duration, is_unattended, .. } = plan.steps[step]
      slot = Slot {
        step,
        name,
        start: now,
        end: now + duration,
        worker: none,
        slack: 0,
        held_up_by: none,
      }

      if is_unattended {
        slots.push(slot)
      } else if everyone(crew).first_where(worker => running.all(other => other.worker != worker))
          is some(worker) {
        slots.push(Slot { ..slot, worker })
      }
    }

    now = slots.map(slot => slot.end).filter(end => end > now).min() else break
  }

  listed(slots)
}

fn listed(slots: [Slot]) -> List<Slot> {
  slots.sorted_by(slot => slot.step).sorted_by(slot => slot.start)
}

fn put_off(plan: Plan, loose: LoosePlan, early: [Slot]) -> List<Slot> {
  earlier = Map.of(loose.kept, step => (step, model.steps_before(loose, step)))
  var slots = copy early
  for at, slot in reverse early {
    Step { duration, is_just_in_time, .. } = plan.steps[slot.step]
    if not is_just_in_time { continue }
    after = slots.filter(other => earlier[other.step].has(slot.step))
    target = after.map(other => other.start).min() else finish_of(early)

    // If it can't end at its target, that's because another step starts just as it does end.
    ends = [target] + slots.map(other => other.start).filter(start => start < target)
    slots[at] = ends
        .map(end => Slot { ..slot, start: end - duration, end })
        .filter(moved => has_room(plan, slots, moved))
        .max_by(moved => moved.end)
      else panic("it has room where it was")
  }

  listed(slots)
}

// Whether a slot is clear of its worker's other steps, and of those that it clashes with.
pub fn has_room(plan: Plan, slots: [Slot], slot: Slot) -> Bool {
  slots
    .filter(other => other.step != slot.step and other.start < slot.end and slot.start < other.end)
    .all(
      other => (slot.worker is none or slot.worker != other.worker)
        and not clash(plan, slot.step, other.step)
    )
}

// When we finish if one step overruns, and the others wait as needed.
pub fn finish_with_overrun(
  plan: Plan,
  loose: LoosePlan,
  slots: [Slot],
  step: Int,
  extra: Int,
) -> Int {
  var moved = List<Slot>()
  for slot in slots {
    awaited = model.awaited(loose, slot.step)
    var start = slot.start
    for other in reverse moved {
      shares_worker = other.worker is not none and other.worker == slot.worker
      if other.end > start
          and (awaited.has(other.step) or shares_worker or clash(plan, other.step, slot.step)) {
        start = other.end
      }
    }

    end = start + plan.steps[slot.step].duration + if slot.step == step { extra } else { 0 }
    moved.push(Slot { ..slot, start, end })
  }

  finish_of(moved)
}

// An overrun as long as the whole timetable delays the finish by all of itself but the slack.
fn slack(plan: Plan, loose: LoosePlan, slots: [Slot], step: Int) -> Int {
  finish = finish_of(slots)
  delay = finish_with_overrun(plan, loose, slots, step, finish) - finish
  finish - delay
}

fn holdup(plan: Plan, loose: LoosePlan, slots: [Slot], slot: Slot) -> Holdup? {
  if slot.start == 0 { return none }
  ended = slots.filter(other => other.end == slot.start).map(other => other.step).sorted()
  earlier = model.steps_before(loose, slot.step)
  if ended.first_where(step => earlier.has(step)) is some(step) { return :follows(step) }
  if ended.first_where(step => clash(plan, step, slot.step)) is some(step) {
    return :clashes(Clash { step, fact: clashing_facts(plan, step, slot.step).sorted()[0] })
  }

  previous = slots.last_where(other => other.worker == slot.worker and other.start < slot.start)
  if slot.worker is not none and previous is some(other) and other.end == slot.start {
    return :worker_busy(other.step)
  }

  // Only a mark can leave a step with nothing that held it up.
  expect plan.steps.any(step => step.is_just_in_time)
  none
}

// The best that this crew could do if no steps clashed. Some best timetable comes from taking the
// steps in some sequence, and giving each to the worker who's free first.
pub fn earliest_finish(plan: Plan, loose: LoosePlan, crew: Int) -> Int {
  finishes = model.sequences(loose).map(sequence => {
    var ends = List.filled(plan.steps.size, 0), free_at = List.filled(crew, 0)
    for index in sequence {
      step = plan.steps[index]
      ready_at = model.awaited(loose, index).map(first => ends[first]).max() else 0
      if step.is_unattended {
        ends[index] = ready_at + step.duration
      } else {
        ends[index] = max(ready_at, free_at[0]) + step.duration
        free_at[0] = ends[index]
        free_at.sort()
      }
    }

    ends.max() else 0
  })

  finishes.min() else panic("some sequence follows the orderings")
}
