test "a long plan with no choices needs no search" {
  wide = loosen.partial_order(independent(500), effort: 0)
  expect wide.stages.size == 1 and wide.orderings.is_empty() and wide.is_loosest
  long = loosen.partial_order(chain(500), effort: 0)
  expect long.stages.size == 500 and long.orderings.size == 499 and long.is_loosest
}

test "jobs that share a tool take turns, while the three tools work side by side" {
  loose = loosen.partial_order(shared_tools(12))
  expect loose.stages == [[0, 2, 4], [1, 3, 5], [6, 8, 10], [7, 9, 11]] and loose.is_loosest
}

test "steps that each need a whole stage get an ordering from every step in it" {
  loose = loosen.partial_order(all_to_all(140))
  expect loose.stages.size == 2 and loose.orderings.size == 70 * 70 and loose.is_loosest
}

test "jobs that all clash go one at a time, whatever the crew" {
  plan = one_workshop(500)
  made = loosen.timetable(plan, loosen.partial_order(plan, effort: 0), 500)
  expect made.finish == 500 and made.lower_bound == 1 and made.workers_used == 1
}
