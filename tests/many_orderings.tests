// Many steps need a fact that many others undo. Each test's time limit is part of what's tested.

import loosen { Plan, Step, partial_order, timetable }

fn migration(backups: Size, migrations: Size) -> Plan {
  saved = List.filled_by(backups, n => "saved {n}")
  moved = List.filled_by(migrations, n => "new {n}")
  steps = saved.map(fact => Step { name: "back up", needs: ["old schema"], adds: [fact] })
    + moved.map(fact => Step { name: "migrate", adds: [fact], removes: ["old schema"] })
  Plan { start: ["old schema"], steps, goal: saved + moved }
}

test "2,000 backups before 2,000 migrations are loosened, checked and timetabled quickly" {
  set_time_limit(60s)
  plan = migration(2_000, 2_000)
  loose = partial_order(plan, effort: 0)
  expect loose.removed.is_empty() and loose.stages.size == 2 and loose.ordered_pairs == 4_000_000
  expect loose.allows(loose.kept)
  expect timetable(plan, loose, 8).finish == 500
}
