// A search that's stopped, and goes on from its bookmark.

import ../core/numbered { NumberedPlan }
import ../core/problem { Problem, Solution }
import ../core/recording
import ../core/relink { Bookmark }
import ./plans { random_plan }

const ample_effort = 1 << 40

fn random_problem(seed: Size) -> Problem {
  plan = NumberedPlan.of(random_plan(u64(seed), 8 + seed % 6, 2 + seed % 4))
  Problem.new(plan, recording.of(plan))
}

// Doubles the effort at each stop, as the checkpoints do, and returns what was spent in all.
fn search_to_the_end(problem: Problem, edit best: Solution, first_effort: Size) -> i128 {
  var effort = first_effort, bookmark: Bookmark = [], spent: i128 = 0
  loop {
    outcome = relink.improve(problem, edit best, problem.needs_with_a_choice(), effort, bookmark)
    spent += outcome.effort_spent
    if outcome.is_complete { return spent }
    bookmark = outcome.bookmark
    effort *= 2
  }
}

test "stopping loses no looser order, and wastes little effort once the loosest is found" {
  set_time_limit(120s)
  var needed: i128 = 0, spent: i128 = 0
  for seed in 0..150 {
    problem = random_problem(seed)
    var unstopped = problem.first_solution(), stopped = problem.first_solution()
    _ = search_to_the_end(problem, edit unstopped, ample_effort)
    _ = search_to_the_end(problem, edit stopped, 1)
    expect stopped.order.pairs == unstopped.order.pairs

    needed += search_to_the_end(problem, edit stopped, ample_effort)
    spent += search_to_the_end(problem, edit stopped, 1)
  }

  expect spent < needed * 11 / 10
}
