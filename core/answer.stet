// Puts a solution back in the user's terms.

import ./loose_plan { Link, LoosePlan, Ordering }
import ./numbered { NumberedPlan }
import ./problem { Problem, Solution, start_node }

// Two nodes, of which the first goes directly before the second.
type Edge = (Size, Size)

pub fn of(plan: NumberedPlan, problem: Problem, solution: Solution, is_loosest: Bool) -> LoosePlan {
  predecessors = solution.order.immediate_predecessors()
  levels = levels_of(predecessors, solution.order.sequence())
  var stages = List<List<Int>>(), orderings = Map<Edge, Ordering>()

  // The start and the goal each have a level to themselves.
  for nodes in levels[1..levels.size - 1] {
    var stage = List<Int>()
    for node in nodes.sorted_by(member => problem.step(member)) {
      after = problem.step(node)
      stage.push(after)
      for first in predecessors[node] {
        if first == start_node { continue }
        orderings[(first, node)] = Ordering { before: problem.step(first), after, reasons: [] }
      }
    }

    stages.push(stage)
  }

  links = links_of(plan, problem, solution)
  add_reasons(edit orderings, links, problem, solution)
  kept = stages.flat_map(stage => stage)
  kept_set = Set.of(kept)
  removed = List.filled_by(plan.steps.size, index => index).filter(index => not kept_set.has(index))

  // The start precedes every step and the goal, and every step precedes the goal.
  ordered_pairs = solution.order.pairs - (2 * kept.size + 1)
  LoosePlan {
    kept,
    removed,
    stages,
    orderings: orderings.values(),
    links,
    ordered_pairs,
    is_loosest,
  }
}

// Groups the nodes by the length of the longest chain that leads to them.
fn levels_of(predecessors: [List<Size>], sequence: [Size]) -> List<List<Size>> {
  var depths = List.filled(sequence.size, 0), levels = List<List<Size>>()
  for node in sequence {
    for first in predecessors[node] { depths[node] = max(depths[node], depths[first] + 1) }
    if depths[node] == levels.size { levels.push([]) }
    levels[depths[node]].push(node)
  }

  levels
}

fn links_of(plan: NumberedPlan, problem: Problem, solution: Solution) -> List<Link> {
  List.filled_by(problem.needs.size, id => {
    (supplier, consumer) = (solution.suppliers[id], problem.needs[id].consumer)
    Link {
      supplier: if supplier == start_node { :start } else { :step(problem.step(supplier)) },
      consumer: if consumer == problem.goal_node() { :goal } else { :step(problem.step(consumer)) },
      condition: plan.condition(problem.needs[id].condition),
    }
  })
}

// Gives each ordering all the links that it supplies or protects.
fn add_reasons(
  edit orderings: Map<Edge, Ordering>,
  links: [Link],
  problem: Problem,
  solution: Solution,
) {
  for id, need in problem.needs {
    supplier = solution.suppliers[id]
    if edit orderings.get((supplier, need.consumer)) is some(ordering) {
      ordering.reasons.push(:supplies(links[id]))
    }

    for undoer in problem.undoers_of(need) {
      goes_first = solution.order.precedes(undoer, supplier)
      edge = if goes_first { (undoer, supplier) } else { (need.consumer, undoer) }
      if edit orderings.get(edge) is some(ordering) { ordering.reasons.push(:protects(links[id])) }
    }
  }
}
