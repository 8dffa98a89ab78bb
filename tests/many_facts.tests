// Steps that list very many facts. Each test's time limit is part of what's tested.

import loosen { Plan, Step, partial_order, timetable }
import ./plans { keeping_all, map_facts, random_plan }

fn numbered(name: Str, count: Size) -> List<Text> {
  List.filled_by(count, n => "{name} {n.zero_pad(6)}")
}

test "three steps on 200,000 files are loosened and timetabled quickly" {
  set_time_limit(60s)
  files = numbered("file", 200_000)
  plan = Plan {
    steps: [
      Step { name: "unpack", adds: files },
      Step { name: "compile", needs: files, adds: ["bin"] },
      Step { name: "clean", removes: files },
    ],
    goal: ["bin"],
    goal_absent: files,
  }

  loose = partial_order(plan, effort: 0)
  expect loose.kept == [0, 1, 2] and loose.ordered_pairs == 3
  expect timetable(plan, loose, 1).finish == 3
}

test "a delivery of 200,000 parts for 10,000 jobs is loosened and timetabled quickly" {
  set_time_limit(60s)
  (parts, done) = (numbered("part", 200_000), numbered("done", 10_000))
  jobs = List.filled_by(done.size, n => {
    Step { name: "job", needs: parts[20 * n..20 * (n + 1)], adds: [done[n]] }
  })

  plan = Plan { steps: [Step { name: "deliver", adds: parts }] + jobs, goal: done }
  loose = partial_order(plan, effort: 0)
  expect loose.removed.is_empty() and loose.stages.size == 2 and loose.ordered_pairs == 10_000
  expect timetable(plan, loose, 8).finish == 1_251
}

test "a plan gets the same order and times, and quickly, with 60,000 facts in place of each" {
  set_time_limit(60s)
  narrow = keeping_all(random_plan(u64(each(0..4)), 4, 2))
  wide = map_facts(narrow, facts => facts.flat_map(fact => numbered(fact, 60_000)))
  (expected, loose) = (partial_order(narrow, effort: 0), partial_order(wide, effort: 0))
  expect loose.stages == expected.stages and loose.ordered_pairs == expected.ordered_pairs
  expect timetable(wide, loose, 2).slots.map(slot => (slot.step, slot.start))
    == timetable(narrow, expected, 2).slots.map(slot => (slot.step, slot.start))
}

// What a step does with its parts, and the goal fact that it adds.
type Role = makes | needs | borrows | clears

fn acting(role: Role, parts: [Text], done: Str) -> Step {
  step = Step { name: done, adds: [done] }
  match role {
    :makes => Step { ..step, adds: parts + step.adds }
    :needs => Step { ..step, needs: parts }
    :borrows => Step { ..step, needs: parts, adds: parts + step.adds, removes: parts }
    :clears => Step { ..step, removes: parts }
  }
}

test "a large step doesn't slow down thousands of small ones, whatever they do with its facts" {
  set_time_limit(60s)
  (large_role, small_role) = each(
    (Role.makes, Role.needs),
    (Role.makes, Role.clears),
    (Role.needs, Role.makes),
    (Role.borrows, Role.borrows),
  )
  (parts, done) = (numbered("part", 150_000), numbered("done", 5_000))
  large: List<Step> = [acting(large_role, parts, "all done")]
  small = List.filled_by(done.size, n => acting(small_role, parts[30 * n..30 * (n + 1)], done[n]))

  // The goal only calls for half of the small steps.
  plan = Plan {
    start: if large_role is :borrows { parts } else { [] },
    steps: if small_role is :makes { small + large } else { large + small },
    goal: done[..2_500] + ["all done"],
    goal_absent: if small_role is :clears { parts[..75_000] } else { [] },
  }

  loose = partial_order(plan, effort: 0)
  expect loose.removed.size == if small_role is :makes { 0 } else { 2_500 }
  expect timetable(plan, loose, 5_000).finish == 2
}
