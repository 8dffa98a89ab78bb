// Timetables that were worked out by hand.

import loosen {
  BadDuration, Clash, LoosePlan, Plan, Step, Timetable, TimetableRefusal, explain, partial_order,
  timetable,
}
import ./expectations
import ./plans { reading }

const tea = Plan {
  start: ["water"],
  steps: [
    Step { name: "boil", needs: ["water"], adds: ["hot water"], duration: 4, is_unattended: true },
    Step { name: "whistle", adds: ["tune"] },
    Step { name: "fetch cup", adds: ["cup"] },
    Step { name: "pour", needs: ["hot water", "cup"], adds: ["tea"], duration: 2 },
    Step { name: "empty kettle", removes: ["hot water"] },
  ],
  goal: ["tea"],
  goal_absent: ["hot water"],
}

fn baking(food: Str, duration: Int) -> Step {
  oven = "oven free"
  Step {
    name: "bake {food}",
    needs: [oven],
    removes: [oven],
    adds: [food, oven],
    duration,
    is_unattended: true,
  }
}

const dinner = Plan {
  start: ["oven free"],
  steps: [
    baking("bread", 30),
    baking("cake", 20),
    Step { name: "ice cake", needs: ["cake"], adds: ["iced cake"], duration: 15 },
    Step { name: "make salad", adds: ["salad"], duration: 10 },
  ],
  goal: ["bread", "iced cake", "salad"],
}

// Steps a, b, c and so on, which each add a goal fact of their own.
fn jobs(durations: [Int]) -> Plan {
  names = List.filled_by(durations.size, at => "{Char('a' + u8(at))}")
  steps = List.filled_by(durations.size, at => Step {
    name: names[at],
    adds: [names[at]],
    duration: durations[at],
  })

  Plan { steps, goal: names }
}

fn marking(plan: Plan, names: [Text]) -> Plan {
  steps = plan.steps.map(step => Step { ..step, is_just_in_time: names.has(step.name) })
  Plan { ..plan, steps }
}

fn timetable_of(plan: Plan, crew: Int) -> Timetable { timetable(plan, partial_order(plan), crew) }

fn totals(made: Timetable) -> (Int, Int, Int) { (made.finish, made.lower_bound, made.workers_used) }

fn refusal_of(plan: Plan, loose: LoosePlan, crew: Int) -> TimetableRefusal {
  _ = timetable(plan, loose, crew) catch refusal { return refusal }
  panic("there's a timetable")
}

test "one worker fetches the cup while the kettle boils" {
  expect "{timetable_of(tea, 1)}" == """
    Finish: 7. Lower bound: 7. Workers used: 1 of 1.
    0-4 unattended: #1 boil (slack 0)
    0-1 worker 1: #3 fetch cup (slack 3)
    4-6 worker 1: #4 pour (slack 0, follows #1)
    6-7 worker 1: #5 empty kettle (slack 0, follows #4)
    """
}

test "steps take turns with the oven, longest tail first" {
  expect "{timetable_of(dinner, 2)}" == """
    Finish: 50. Lower bound: 35. Workers used: 1 of 2.
    0-20 unattended: #2 bake cake (slack 0)
    0-10 worker 1: #4 make salad (slack 25)
    20-50 unattended: #1 bake bread (slack 0, clashes with #2 over "oven free")
    20-35 worker 1: #3 ice cake (slack 15, follows #2)
    """
}

test "the rule can miss the earliest finish" {
  expect "{timetable_of(jobs([3, 3, 2, 2, 2]), 2)}" == """
    Finish: 7. Lower bound: 6. Workers used: 2 of 2.
    0-3 worker 1: #1 a (slack 0)
    0-3 worker 2: #2 b (slack 2)
    3-5 worker 1: #3 c (slack 0, worker busy with #1)
    3-5 worker 2: #4 d (slack 2, worker busy with #2)
    5-7 worker 1: #5 e (slack 0, worker busy with #3)
    """
}

test "a larger crew can finish later" {
  in_oven = Step { name: "", needs: ["oven"], removes: ["oven"], duration: 30 }
  plan = Plan {
    start: ["oven"],
    steps: [
      Step { name: "mix", adds: ["dough"] },
      Step { ..in_oven, name: "bake", needs: ["dough", "oven"], adds: ["bread", "oven"] },
      Step { name: "cool", needs: ["bread"], adds: ["a"], duration: 30, is_unattended: true },
      Step { ..in_oven, name: "roast", adds: ["b", "oven"] },
    ],
    goal: ["a", "b"],
  }

  expect timetable_of(plan, 1).finish == 61
  expect "{timetable_of(plan, 2)}" == """
    Finish: 90. Lower bound: 61. Workers used: 2 of 2.
    0-1 worker 1: #1 mix (slack 29)
    0-30 worker 2: #4 roast (slack 0)
    30-60 worker 1: #2 bake (slack 0, clashes with #4 over "oven")
    60-90 unattended: #3 cool (slack 0, follows #2)
    """
}

test "steps that clash may share a stage, and a timetable keeps them apart" {
  steps = ["a", "b"].map(food => Step { ..baking(food, 1), is_unattended: false })
  plan = Plan { start: ["oven free"], steps, goal: ["a", "b"] }
  loose = partial_order(plan)
  expect loose.stages == [[0, 1]] and loose.orderings.is_empty()
  made = timetable(plan, loose, 2)
  expect made.finish == 2 and made.lower_bound == 1
  expect made.text().lines().last()
    == `1-2 worker 1: #2 bake b (slack 0, clashes with #1 over "oven free")`
}

test "steps clash even over facts that nothing needs" {
  var plan = jobs([3, 2, 1])
  plan.steps[0].adds += ["light", "door"]
  plan.steps[1].removes = ["light", "door"]
  plan.steps[2].name = "c\nd"
  expect partial_order(plan).orderings.is_empty()
  expect "{timetable_of(plan, 2)}" == """
    Finish: 5. Lower bound: 3. Workers used: 2 of 2.
    0-3 worker 1: #1 a (slack 0)
    0-1 worker 2: #3 c\\nd (slack 4)
    3-5 worker 1: #2 b (slack 0, clashes with #1 over "door")
    """
}

test "a timetable of no steps is one line" {
  expect timetable_of(jobs([]), 3).text() == "Finish: 0. Lower bound: 0. Workers used: 0 of 3."
}

test "the tea plan loosens as it does without durations" {
  plain = Plan {
    ..tea,
    steps: tea.steps.map(step => Step { ..step, duration: 1, is_unattended: false }),
  }

  expect partial_order(tea) == partial_order(plain)
  expect explain(tea, partial_order(tea)) == explain(plain, partial_order(plain))
}

test "in the data, steps and workers count from 0" {
  made = timetable_of(dinner, 2)
  expect totals(made) == (50, 35, 1)
  expect made.slots.map(slot => (slot.step, slot.start, slot.end, slot.worker))
    == [(1, 0, 20, none), (3, 0, 10, some(0)), (0, 20, 50, none), (2, 20, 35, some(0))]
}

test "a holdup names its step by index, and a clash its fact too" {
  oven = Clash { step: 1, fact: "oven free" }
  expect timetable_of(dinner, 2).slots.map(slot => slot.held_up_by)
    == [none, none, some(:clashes(oven)), some(:follows(1))]
}

test "an ordering is blamed before a clash, a clash before the worker, and then the lowest number" {
  var plan = jobs([2, 2, 2, 2, 2, 1])
  expect timetable_of(plan, 5).slots[5].held_up_by == :worker_busy(0)

  for index in [1, 2] { plan.steps[index].adds.push("mess") }
  plan.steps[5].removes = ["mess"]
  expect timetable_of(plan, 5).slots[5].held_up_by == :clashes(Clash { step: 1, fact: "mess" })

  plan.steps[5].needs = ["e", "d"]
  expect timetable_of(plan, 5).slots[5].held_up_by == :follows(3)
}

test "a clash names its first fact in byte order, whichever step removes that" {
  var plan = jobs([2, 1])
  (one, other) = each((0, 1), (1, 0))
  plan.steps[one].removes = ["A", "zoo", "Zoo"]
  plan.steps[other].adds += ["zoo", "Zoo"]
  plan.steps[other].removes = ["A", "Été", "ant"]
  plan.steps[one].adds += ["Été", "ant"]
  expect timetable_of(plan, 2).slots[1].held_up_by == :clashes(Clash { step: 0, fact: "Zoo" })
}

test "a huge crew starts everything at once" {
  (crew, shown) = each((1_000_000_000, "1000000000"), (Int.max_value(), "9223372036854775807"))
  made = timetable_of(jobs([3, 3, 2, 2, 2]), crew)
  expect totals(made) == (3, 3, 5)
  expect made.text().lines()[0] == "Finish: 3. Lower bound: 3. Workers used: 5 of {shown}."
  expect made.slots.map(slot => slot.slack) == [0, 0, 1, 1, 1]
  for at, slot in made.slots {
    expect slot.step == at and slot.start == 0 and slot.worker == at
  }
}

test "one result serves for other durations, even the longest" {
  loose = partial_order(jobs([3, 3, 2, 2, 2]))
  made = timetable(jobs([1_000_000_000; 5]), loose, 3)
  expect totals(made) == (2_000_000_000, 1_666_666_667, 3)
  expect made.text().lines()[0]
    == "Finish: 2000000000. Lower bound: 1666666667. Workers used: 3 of 3."
  for slot in made.slots {
    expect slot.slack == if slot.name == "c" { 1_000_000_000 } else { 0 }
  }
}

test "a crew below 1 is refused" {
  expect timetable(tea, partial_order(tea), each(0, -1, Int.min_value())) fails :no_crew
}

test "another plan's result is refused" {
  expect timetable(each(tea, jobs([])), partial_order(dinner), 1) fails :wrong_result
}

test "a result is refused once it has lost an ordering, or its plan has a new need" {
  loose = partial_order(tea)
  var tampered = copy loose, changed = copy tea
  _ = tampered.orderings.remove(each(0..3))
  changed.steps[2].needs.push("water")
  expect timetable(tea, tampered, 1) fails :wrong_result
  expect timetable(changed, loose, 1) fails :wrong_result
}

test "a result that still keeps its promises is timetabled, though its edited plan is refused" {
  loose = partial_order(reading)
  var edited = copy reading
  edited.steps[1].adds = ["power"]
  expect "{expectations.refusal_of(edited)}" == `step 3 (read) can't run: it needs "light"`
  made = timetable(edited, loose, 2)
  expect made.finish == 2
  expect made.text().lines().last() == "1-2 worker 2: #3 read (slack 0, follows #4)"
}

test "only a kept step's duration is refused, and the lowest-numbered is named" {
  var plan = copy tea
  plan.steps[1].duration = 0
  expect timetable_of(plan, 1) == timetable_of(tea, 1)

  plan.steps[2].duration = 1_000_000_001
  plan.steps[3].duration = 0
  expect partial_order(plan) == partial_order(tea)
  expect refusal_of(plan, partial_order(plan), 1)
    == :bad_duration(BadDuration { index: 2, name: "fetch cup", duration: 1_000_000_001 })
}

test "the lowest-numbered bad duration is named even if another comes first in `kept`" {
  var plan = copy dinner
  plan.steps[2].duration = each(0, -1, Int.min_value(), Int.max_value())
  plan.steps[3].duration = 0
  loose = partial_order(plan)
  expect loose.kept == [0, 1, 3, 2]
  expect timetable(plan, loose, 1) fails :bad_duration(BadDuration { index: 2, .. })
}

test "the crew is refused first, then the result, then a duration, each on one line" {
  plan = Plan { steps: [Step { name: "a\r\nb", must_keep: true, duration: 0 }], goal: [] }
  expect "{refusal_of(plan, partial_order(tea), 0)}" == "a crew needs at least one worker"
  expect "{refusal_of(plan, partial_order(tea), 1)}"
    == "the loosened result doesn't keep its promises for this plan"
  expect "{refusal_of(plan, partial_order(plan), 1)}"
    == `step 1 (a\r\nb) has a duration of 0, which isn't from 1 to 1000000000`
}

test "a marked cup is fetched just before it's needed" {
  made = timetable_of(marking(tea, ["fetch cup"]), 1)
  expect made.slots.map(slot => slot.held_up_by)
    == [none, some(:just_in_time), some(:follows(0)), some(:follows(3))]
  expect "{made}" == """
    Finish: 7. Lower bound: 7. Workers used: 1 of 1.
    0-4 unattended: #1 boil (slack 0)
    3-4 worker 1: #3 fetch cup (slack 0, just in time)
    4-6 worker 1: #4 pour (slack 0, follows #1)
    6-7 worker 1: #5 empty kettle (slack 0, follows #4)
    """
}

test "a mark does nothing to a step that can't move, or isn't kept" {
  made = timetable_of(marking(tea, ["boil", "whistle", "pour"]), 1)
  expect made == timetable_of(tea, 1) and made.text() == timetable_of(tea, 1).text()
}

test "a host is drained just before its install" {
  rollout = Plan {
    start: ["serving"],
    steps: [
      Step { name: "build", adds: ["artifact"], duration: 25, is_unattended: true },
      Step {
        name: "upload",
        needs: ["artifact"],
        adds: ["staged"],
        duration: 5,
        is_unattended: true,
      },
      Step {
        name: "drain",
        needs: ["serving"],
        removes: ["serving"],
        adds: ["drained"],
        duration: 2,
      },
      Step { name: "install", needs: ["drained", "staged"], adds: ["new"], duration: 5 },
      Step { name: "restore", needs: ["new"], adds: ["serving"] },
    ],
    goal: ["serving", "new"],
  }

  expect "{timetable_of(marking(rollout, ["drain"]), 1)}" == """
    Finish: 36. Lower bound: 36. Workers used: 1 of 1.
    0-25 unattended: #1 build (slack 0)
    25-30 unattended: #2 upload (slack 0, follows #1)
    28-30 worker 1: #3 drain (slack 0, just in time)
    30-35 worker 1: #4 install (slack 0, follows #2)
    35-36 worker 1: #5 restore (slack 0, follows #4)
    """
}

test "a marked step stays early if its own worker is busy, though another is idle" {
  rollout = Plan {
    start: ["serving"],
    steps: [
      Step { name: "build", adds: ["staged"], duration: 30, is_unattended: true },
      Step {
        name: "drain",
        needs: ["serving"],
        removes: ["serving"],
        adds: ["drained"],
        duration: 2,
      },
      Step { name: "install", needs: ["drained", "staged"], adds: ["new"], duration: 5 },
      Step { name: "restore", needs: ["new"], adds: ["serving"] },
      Step { name: "fetch logs", adds: ["logs"], duration: 2, is_unattended: true },
      Step { name: "write report", needs: ["logs"], adds: ["report"], duration: 28 },
    ],
    goal: ["serving", "new", "report"],
  }

  text = timetable_of(marking(rollout, ["drain"]), 2).text()
  expect text.lines()[0] == "Finish: 36. Lower bound: 36. Workers used: 1 of 2."
  expect text.lines().has("0-2 worker 1: #2 drain (slack 0)")
}

test "a marked step goes by where the next one now stands" {
  roast = Plan {
    steps: [
      Step { name: "roast", adds: ["meat"], duration: 60, is_unattended: true },
      Step { name: "chop", adds: ["leaves"], duration: 10 },
      Step { name: "dress", needs: ["leaves"], adds: ["salad"], duration: 2 },
      Step { name: "serve", needs: ["meat", "salad"], adds: ["dinner"], duration: 3 },
    ],
    goal: ["dinner"],
  }

  expect "{timetable_of(marking(roast, ["chop", "dress"]), 1)}" == """
    Finish: 63. Lower bound: 63. Workers used: 1 of 1.
    0-60 unattended: #1 roast (slack 0)
    48-58 worker 1: #2 chop (slack 0, just in time)
    58-60 worker 1: #3 dress (slack 0, just in time)
    60-63 worker 1: #4 serve (slack 0, follows #1)
    """
  expect "{timetable_of(marking(roast, ["dress"]), 1)}" == """
    Finish: 63. Lower bound: 63. Workers used: 1 of 1.
    0-60 unattended: #1 roast (slack 0)
    0-10 worker 1: #2 chop (slack 48)
    58-60 worker 1: #3 dress (slack 0, just in time)
    60-63 worker 1: #4 serve (slack 0, follows #1)
    """
  expect timetable_of(marking(roast, ["chop"]), 1) == timetable_of(roast, 1)
}

test "a marked step that nothing follows ends at the finish" {
  expect "{timetable_of(marking(dinner, ["make salad"]), 2)}" == """
    Finish: 50. Lower bound: 35. Workers used: 1 of 2.
    0-20 unattended: #2 bake cake (slack 0)
    20-50 unattended: #1 bake bread (slack 0, clashes with #2 over "oven free")
    20-35 worker 1: #3 ice cake (slack 5, follows #2)
    40-50 worker 1: #4 make salad (slack 0, just in time)
    """
}

test "a step stays where it was when what held it up is put off" {
  var plan = marking(jobs([2, 1, 10]), ["a"])
  plan.steps[2].is_unattended = true
  expect "{timetable_of(plan, 1)}" == """
    Finish: 10. Lower bound: 10. Workers used: 1 of 1.
    0-10 unattended: #3 c (slack 0)
    2-3 worker 1: #2 b (slack 5)
    8-10 worker 1: #1 a (slack 0, just in time)
    """
}

// The same jobs, and an unattended wait that sets the finish.
fn jobs_within(finish: Int, durations: [Int]) -> Plan {
  var plan = jobs(durations)
  plan.steps.push(Step { name: "wait", must_keep: true, duration: finish, is_unattended: true })
  plan
}

test "the step that's listed last in the timetable is put off first, wherever it's recorded" {
  expect "{timetable_of(marking(jobs_within(10, [1, 2]), ["a", "b"]), 1)}" == """
    Finish: 10. Lower bound: 10. Workers used: 1 of 1.
    0-10 unattended: #3 wait (slack 0)
    7-9 worker 1: #2 b (slack 0, just in time)
    9-10 worker 1: #1 a (slack 0, just in time)
    """
}

// One worker does a from 0, b at 4 and c at 7. The finish is 9, which leaves gaps of 2 and then 1.
fn with_gaps(duration: Int) -> Plan {
  var plan = jobs_within(9, [duration, 1, 1])
  plan.steps[1].needs = ["4 gone"]
  plan.steps[2].needs = ["7 gone"]
  Plan { ..plan, steps: [timer(4), timer(7)] + plan.steps }
}

fn timer(duration: Int) -> Step {
  Step { name: "timer", adds: ["{duration} gone"], duration, is_unattended: true }
}

test "a marked step takes the latest gap that holds all of it" {
  (duration, start) = each((1, 8), (2, 5), (3, 1), (4, 0))
  slots = timetable_of(marking(with_gaps(duration), ["a"]), 1).slots
  slot = slots.first_where(other => other.name == "a") else panic("it's kept")
  expect slot.start == start and (slot.held_up_by == :just_in_time) == (start > 0)
}

test "an unattended step may be put off past one that it clashes with, but not onto it" {
  var plan = marking(jobs_within(each(7, 8), [3, 2]), ["a"])
  plan.steps[0].is_unattended = true
  plan.steps[0].adds.push("mess")
  plan.steps[1].removes = ["mess"]
  made = timetable_of(plan, 1)
  expect made.slots.map(slot => (slot.name, slot.start, slot.held_up_by))
    == if made.finish == 7 {
      [("a", 0, none), ("wait", 0, none), ("b", 3, some(:clashes(Clash { step: 0, fact: "mess" })))]
    } else {
      [("wait", 0, none), ("b", 3, none), ("a", 5, some(:just_in_time))]
    }
}

test "a step that's put off can become what holds up another" {
  var plan = jobs([1, 1])
  plan.steps[1].needs = ["a", "3 gone"]
  plan.steps.insert(1, timer(3))
  expect timetable_of(plan, 1).slots[2].held_up_by == :follows(1)
  expect timetable_of(marking(plan, ["a"]), 1).slots[2].held_up_by == :follows(0)
}

test "marks don't change a refusal" {
  var plan = marking(tea, tea.steps.map(step => step.name))
  expect timetable(plan, partial_order(tea), 0) fails :no_crew
  expect timetable(plan, partial_order(dinner), 1) fails :wrong_result
  plan.steps[2].duration = 0
  expect timetable(plan, partial_order(tea), 1) fails :bad_duration(BadDuration { index: 2, .. })
}
