// Decides where the search's effort goes.
//
// Relinking every need at once finds the loosest order, but in a large plan it gets lost among
// choices that have little to do with each other. So this relinks a few related needs at a time,
// and widens that window whenever it stops helping, until the window holds them all.

import ./problem { Problem, Solution }
import ./relink

const first_width = 8

// No window but the last gets more than one part in this many of the effort, so that a hard one
// can't starve the rest.
const effort_parts = 200

pub data Found { solution: Solution, is_loosest: Bool }

pub fn loosest(problem: Problem, effort: Size) -> Found {
  claim problem.is_solved_by(result.solution)
  claim never panics

  var solution = problem.first_solution(), effort_left = effort, width = first_width
  needs = problem.needs_with_a_choice()
  while width < needs.size {
    // A round either spends some effort, or finds nothing and so widens the window.
    decreases (needs.size - width, effort_left)

    pairs = solution.order.pairs
    for window in windows(problem, needs, width) {
      if effort_left == 0 { return Found { solution, is_loosest: false } }
      allowed = min(effort_left, effort / effort_parts)
      spent = relink.improve(problem, edit solution, window, allowed).effort_spent
      effort_left = if spent < effort_left { effort_left - Int(spent) } else { 0 }
    }

    if solution.order.pairs == pairs { width *= 2 }
  }

  outcome = relink.improve(problem, edit solution, needs, effort_left)
  Found { solution, is_loosest: outcome.is_complete }
}

// Overlapping runs of the needs: first those of neighboring steps, and then those of the same
// facts.
fn windows(problem: Problem, needs: [Size], width: Size) -> List<List<Size>> {
  proved require problem.are_need_ids(needs), width >= 2
  claim every window in result { problem.are_need_ids(window) }

  runs(needs, width) + runs(needs.sorted_by(id => problem.needs[id].condition), width)
}

fn runs(needs: [Size], width: Size) -> List<List<Size>> {
  proved require needs.all_distinct(id => id), width >= 2
  claim every run in result {
    run.all_distinct(id => id) and every id in run { needs.has(id) }
  }

  var found = List<List<Size>>()
  for from in 0..needs.size - width / 2 by width / 2 {
    found.push(needs[from..].first_items(width))
  }

  found
}
