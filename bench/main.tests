test "a long plan with no choices needs no search" {
  wide = loosen.partial_order(independent(500), effort: 0)
  expect wide.stages.size == 1 and wide.orderings.is_empty() and wide.is_loosest
  long = loosen.partial_order(chain(500), effort: 0)
  expect long.stages.size == 500 and long.orderings.size == 499 and long.is_loosest
}

test "jobs that share a tool take turns, while the three tools work side by side" {
  loose = loosen.partial_order(shared_tools(12))
  expect loose.stages == [[0, 2, 4], [1, 3, 5], [6, 8, 10], [7, 9, 11]] and loose.is_loosest
}

test "steps that each need a whole stage get an ordering from every step in it" {
  loose = loosen.partial_order(all_to_all(140))
  expect loose.stages.size == 2 and loose.orderings.size == 70 * 70 and loose.is_loosest
}

// The time limit is what's tested. This takes many minutes if each sweep only removes one step.
test "a long rolling restart that changes nothing is removed quickly" {
  set_time_limit(30s)
  expect loosen.partial_order(rolling(3_000), effort: 0).kept.is_empty()
}

// The time limit is what's tested. This takes minutes if each link is checked against every step.
test "a long plan with many links is timetabled quickly" {
  set_time_limit(30s)
  plan = layered(5_000)
  expect loosen.timetable(plan, loosen.partial_order(plan, effort: 0), 8).finish == 750
}

test "jobs that all clash go one at a time, whatever the crew" {
  plan = one_workshop(500)
  made = loosen.timetable(plan, loosen.partial_order(plan, effort: 0), 500)
  expect made.finish == 500 and made.lower_bound == 1 and made.workers_used == 1
}

// The time limit is what's tested. Each job has to go back past all that were put off before it.
test "ten thousand marked steps are put off quickly" {
  set_time_limit(120s)
  var plan = all_marked(independent(10_000))
  plan.steps[0].duration = 1_000_000
  plan.steps[0].is_unattended = true
  slots = loosen.timetable(plan, loosen.partial_order(plan, effort: 0), 1).slots
  for step in 1..10_000 {
    expect slots[step].step == step and slots[step].start == 990_000 + step
  }
}
