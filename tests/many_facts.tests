// Steps that list very many facts. Each test's time limit is part of what's tested.

import loosen { Plan, Step, partial_order, timetable }

fn numbered(name: Str, count: Size) -> List<Text> {
  List.filled_by(count, n => "{name} {n.zero_pad(6)}")
}

test "three steps on 200,000 files are loosened and timetabled quickly" {
  set_time_limit(60s)
  files = numbered("file", 200_000)
  plan = Plan {
    steps: [
      Step { name: "unpack", adds: files },
      Step { name: "compile", needs: files, adds: ["bin"] },
      Step { name: "clean", removes: files },
    ],
    goal: ["bin"],
    goal_absent: files,
  }

  loose = partial_order(plan, effort: 0)
  expect loose.kept == [0, 1, 2] and loose.ordered_pairs == 3
  expect timetable(plan, loose, 1).finish == 3
}

test "a delivery of 200,000 parts for 10,000 jobs is loosened and timetabled quickly" {
  set_time_limit(60s)
  (parts, done) = (numbered("part", 200_000), numbered("done", 10_000))
  jobs = List.filled_by(done.size, n => {
    Step { name: "job", needs: parts[20 * n..20 * (n + 1)], adds: [done[n]] }
  })

  plan = Plan { steps: [Step { name: "deliver", adds: parts }] + jobs, goal: done }
  loose = partial_order(plan, effort: 0)
  expect loose.removed.is_empty() and loose.stages.size == 2 and loose.ordered_pairs == 10_000
  expect timetable(plan, loose, 8).finish == 1_251
}
