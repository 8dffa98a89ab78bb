// Many steps need a fact that many others undo. Each test's time limit is part of what's tested.

import loosen { Plan, Step, partial_order, timetable }
import random

fn migration(backups: Size, migrations: Size) -> Plan {
  saved = List.filled_by(backups, n => "saved {n}")
  moved = List.filled_by(migrations, n => "new {n}")
  steps = saved.map(fact => Step { name: "back up", needs: ["old schema"], adds: [fact] })
    + moved.map(fact => Step { name: "migrate", adds: [fact], removes: ["old schema"] })
  Plan { start: ["old schema"], steps, goal: saved + moved }
}

test "2,000 backups before 2,000 migrations are loosened, checked and timetabled quickly" {
  set_time_limit(60s)
  plan = migration(2_000, 2_000)
  loose = partial_order(plan, effort: 0)
  expect loose.removed.is_empty() and loose.stages.size == 2 and loose.ordered_pairs == 4_000_000
  expect loose.allows(loose.kept)
  expect timetable(plan, loose, 8).finish == 500
}

// Where the backups get what they need.
type Source = start | a_step | absence

fn from_source(plan: Plan, source: Source) -> Plan {
  match source {
    :start => plan
    :a_step => Plan {
      ..plan,
      start: [],
      steps: [Step { name: "set up", adds: plan.start }] + plan.steps,
    }
    :absence => {
      steps = plan.steps.map(step => {
        Step { name: step.name, needs_absent: step.needs, adds: step.adds + step.removes }
      })

      Plan { ..plan, start: [], steps }
    }
  }
}

test "thousands of steps before each of hundreds are quick, wherever their fact comes from" {
  set_time_limit(60s)
  plan = from_source(migration(5_000, 200), each(Source.all))
  loose = partial_order(plan, effort: 0)
  expect timetable(plan, loose, 5_000).finish == loose.stages.size

  var rng = random.new(1), stages = copy loose.stages
  for _ in 0..20 {
    for edit stage in stages { rng.shuffle(edit stage) }
    expect loose.allows(stages.flat_map(stage => stage))
  }
}

test "effort limits the search's time, however many orderings there are" {
  set_time_limit(60s)
  plan = from_source(migration(4_000, 200), each(Source.all))
  expect partial_order(plan).stages == partial_order(plan, effort: 0).stages
}
