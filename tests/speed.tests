// Large plans of each shape that could be slow. Each test's time limit is part of what's tested.

import loosen { Plan, Step, partial_order, timetable }
import random
import ../bench/shapes { all_marked, independent, layered, rolling }
import ./plans { interleaved, keeping_all, long_detour, map_facts, random_plan }

// Many needless steps.

// This takes many minutes if each sweep only removes one step.
test "a long rolling restart that changes nothing is removed quickly" {
  set_time_limit(30s)
  expect partial_order(rolling(3_000), effort: 0).kept.is_empty()
}

test "a long chain of needless steps is removed quickly, however it's joined" {
  set_time_limit(60s)
  for lag in 1..=2 {
    for needy_percent in [0, 30, 100] {
      seed = u64(lag + needy_percent)
      plan =
        interleaved(random_plan(seed, 20, 5), long_detour(seed, 3_000, lag, needy_percent), seed)
      loose = partial_order(plan, effort: 0)
      expect loose.kept.all(step => plan.steps[step].name != "wander")
    }
  }
}

// A job that logs in for itself, so that it doesn't matter whether another step has.
fn job(n: Size) -> List<Step> {
  [
    Step { name: "prepare", adds: ["logged in", "ready {n}"] },
    Step {
      name: "job",
      needs: ["logged in", "ready {n}"],
      adds: ["done {n}"],
      removes: ["logged in"],
    },
  ]
}

test "needless rolls are removed quickly, though each logs in for a job" {
  set_time_limit(60s)
  servers = each(1_000, 3_000)
  running = List.filled_by(servers, n => "server {n} up")
  var plan = Plan { start: running, steps: [], goal: running }
  for n in 0..servers {
    var roll = Step { name: "roll", adds: ["logged in"] }
    if n > 0 { roll.adds.push(running[n - 1]) }
    if n < servers - 1 { roll.removes.push(running[n]) }
    plan.steps += [roll] + job(n)
    plan.goal.push("done {n}")
  }

  expect partial_order(plan, effort: 0).removed == List.filled_by(servers, n => 3 * n)
}

// Such a chain can only be taken apart a few steps at a time.
test "a long chain of needless steps is removed quickly, wherever it's tied to other work" {
  set_time_limit(60s)
  (lag, needy_percent) = each((1, 0), (2, 30))
  (tied_from, tied_to) = each((0, 2_000), (0, 1_000), (1_000, 2_000))
  detour = long_detour(u64(lag + tied_to), 2_000, lag, needy_percent)
  var plan = Plan { ..detour, steps: [] }
  for n, step in detour.steps {
    if tied_from <= n < tied_to {
      plan.steps += [Step { ..step, adds: step.adds + ["logged in"] }] + job(n)
      plan.goal.push("done {n}")
    } else {
      plan.steps.push(step)
    }
  }

  loose = partial_order(plan, effort: 0)
  expect loose.kept.all(step => plan.steps[step].name != "wander")
}

// Many facts.

fn numbered(name: Str, count: Size) -> List<Text> {
  List.filled_by(count, n => "{name} {n.zero_pad(6)}")
}

test "three steps on 200,000 files are loosened and timetabled quickly" {
  set_time_limit(60s)
  files = numbered("file", 200_000)
  plan = Plan {
    steps: [
      Step { name: "unpack", adds: files },
      Step { name: "compile", needs: files, adds: ["bin"] },
      Step { name: "clean", removes: files },
    ],
    goal: ["bin"],
    goal_absent: files,
  }

  loose = partial_order(plan, effort: 0)
  expect loose.kept == [0, 1, 2] and loose.ordered_pairs == 3
  expect timetable(plan, loose, 1).finish == 3
}

test "a delivery of 200,000 parts for 10,000 jobs is loosened and timetabled quickly" {
  set_time_limit(60s)
  (parts, done) = (numbered("part", 200_000), numbered("done", 10_000))
  jobs = List.filled_by(done.size, n => {
    Step { name: "job", needs: parts[20 * n..20 * (n + 1)], adds: [done[n]] }
  })

  plan = Plan { steps: [Step { name: "deliver", adds: parts }] + jobs, goal: done }
  loose = partial_order(plan, effort: 0)
  expect loose.removed.is_empty() and loose.stages.size == 2 and loose.ordered_pairs == 10_000
  expect timetable(plan, loose, 8).finish == 1_251
}

test "a plan gets the same order and times, and quickly, with 60,000 facts in place of each" {
  set_time_limit(60s)
  narrow = keeping_all(random_plan(u64(each(0..4)), 4, 2))
  wide = map_facts(narrow, facts => facts.flat_map(fact => numbered(fact, 60_000)))
  (expected, loose) = (partial_order(narrow, effort: 0), partial_order(wide, effort: 0))
  expect loose.stages == expected.stages and loose.ordered_pairs == expected.ordered_pairs
  expect timetable(wide, loose, 2).slots.map(slot => (slot.step, slot.start))
    == timetable(narrow, expected, 2).slots.map(slot => (slot.step, slot.start))
}

// What a step does with its parts, and the goal fact that it adds.
type Role = makes | needs | borrows | clears

fn acting(role: Role, parts: [Text], done: Str) -> Step {
  step = Step { name: done, adds: [done] }
  match role {
    :makes => Step { ..step, adds: parts + step.adds }
    :needs => Step { ..step, needs: parts }
    :borrows => Step { ..step, needs: parts, adds: parts + step.adds, removes: parts }
    :clears => Step { ..step, removes: parts }
  }
}

test "a large step doesn't slow down thousands of small ones, whatever they do with its facts" {
  set_time_limit(60s)
  (large_role, small_role) = each(
    (Role.makes, Role.needs),
    (Role.makes, Role.clears),
    (Role.needs, Role.makes),
    (Role.borrows, Role.borrows),
  )
  (parts, done) = (numbered("part", 150_000), numbered("done", 5_000))
  large: List<Step> = [acting(large_role, parts, "all done")]
  small = List.filled_by(done.size, n => acting(small_role, parts[30 * n..30 * (n + 1)], done[n]))

  // The goal only calls for half of the small steps.
  plan = Plan {
    start: if large_role is :borrows { parts } else { [] },
    steps: if small_role is :makes { small + large } else { large + small },
    goal: done[..2_500] + ["all done"],
    goal_absent: if small_role is :clears { parts[..75_000] } else { [] },
  }

  loose = partial_order(plan, effort: 0)
  expect loose.removed.size == if small_role is :makes { 0 } else { 2_500 }
  expect timetable(plan, loose, 5_000).finish == 2
}

// Many orderings, since many steps need a fact that many others undo.

fn migration(backups: Size, migrations: Size) -> Plan {
  saved = List.filled_by(backups, n => "saved {n}")
  moved = List.filled_by(migrations, n => "new {n}")
  steps = saved.map(fact => Step { name: "back up", needs: ["old schema"], adds: [fact] })
    + moved.map(fact => Step { name: "migrate", adds: [fact], removes: ["old schema"] })
  Plan { start: ["old schema"], steps, goal: saved + moved }
}

test "2,000 backups before 2,000 migrations are loosened, checked and timetabled quickly" {
  set_time_limit(60s)
  plan = migration(2_000, 2_000)
  loose = partial_order(plan, effort: 0)
  expect loose.removed.is_empty() and loose.stages.size == 2 and loose.ordered_pairs == 4_000_000
  expect loose.allows(loose.kept)
  expect timetable(plan, loose, 8).finish == 500
}

// Where the backups get what they need.
type Source = start | a_step | absence

fn from_source(plan: Plan, source: Source) -> Plan {
  match source {
    :start => plan
    :a_step => Plan {
      ..plan,
      start: [],
      steps: [Step { name: "set up", adds: plan.start }] + plan.steps,
    }
    :absence => {
      steps = plan.steps.map(step => {
        Step { name: step.name, needs_absent: step.needs, adds: step.adds + step.removes }
      })

      Plan { ..plan, start: [], steps }
    }
  }
}

test "thousands of steps before each of hundreds are quick, wherever their fact comes from" {
  set_time_limit(60s)
  plan = from_source(migration(5_000, 200), each(Source.all))
  loose = partial_order(plan, effort: 0)
  expect timetable(plan, loose, 5_000).finish == loose.stages.size

  var rng = random.new(1), stages = copy loose.stages
  for _ in 0..20 {
    for edit stage in stages { rng.shuffle(edit stage) }
    expect loose.allows(stages.flat_map(stage => stage))
  }
}

test "effort limits the search's time, however many orderings there are" {
  set_time_limit(60s)
  plan = from_source(migration(4_000, 200), each(Source.all))
  expect partial_order(plan).stages == partial_order(plan, effort: 0).stages
}

// Long timetables.

// This takes minutes if each link is checked against every step.
test "a long plan with many links is timetabled quickly" {
  set_time_limit(30s)
  plan = layered(5_000)
  expect timetable(plan, partial_order(plan, effort: 0), 8).finish == 750
}

// Each job has to go back past all that were put off before it.
test "ten thousand marked steps are put off quickly" {
  set_time_limit(120s)
  var plan = all_marked(independent(10_000))
  plan.steps[0].duration = 1_000_000
  plan.steps[0].is_unattended = true
  slots = timetable(plan, partial_order(plan, effort: 0), 1).slots
  for step in 1..10_000 {
    expect slots[step].step == step and slots[step].start == 990_000 + step
  }
}
