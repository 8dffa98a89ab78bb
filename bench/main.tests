test "a long plan with no choices needs no search" {
  wide = loosen.partial_order(independent(500), effort: 0)
  expect wide.stages.size == 1 and wide.orderings.is_empty() and wide.is_loosest
  long = loosen.partial_order(chain(500), effort: 0)
  expect long.stages.size == 500 and long.orderings.size == 499 and long.is_loosest
}

test "jobs that share a tool take turns, while the three tools work side by side" {
  loose = loosen.partial_order(shared_tools(12))
  expect loose.stages == [[0, 2, 4], [1, 3, 5], [6, 8, 10], [7, 9, 11]] and loose.is_loosest
}

test "steps that each need a whole stage get an ordering from every step in it" {
  loose = loosen.partial_order(all_to_all(140))
  expect loose.stages.size == 2 and loose.orderings.size == 70 * 70 and loose.is_loosest
}

// The time limit is what's tested. This takes many minutes if each sweep only removes one step.
test "a long rolling restart that changes nothing is removed quickly" {
  set_time_limit(30s)
  expect loosen.partial_order(rolling(3_000), effort: 0).kept.is_empty()
}
