// Puts a solution back in the user's terms.

part proofs/answer

import ./loose_plan { Consumer, Link, LoosePlan, Ordering, Reason, Supplier, place }
import ./numbered { NumberedPlan, is_condition, makes_what_it_sets, negation }
import ./order { Order, has_a_last_step, pairs_are_counted }
import ./plan { Condition, Plan }
import ./problem {
  Problem, Solution, is_ordering, node_makes, node_needs, start_node, suppliers_are_enough,
}
import ./promises { leads, stage_of }
import ./sequences { is_needed }

// Two nodes, of which the first goes directly before the second.
type Edge = (Size, Size)

// For each edge, the needs that it supplies or protects.
type Served = Map<Edge, List<Size>>

pub fn of(plan: NumberedPlan, problem: Problem, solution: Solution, is_loosest: Bool) -> LoosePlan {
  proved require problem.is_of(plan), problem.is_solved_by(solution), plan.names_each_fact()
  claim describes(result, plan, problem, solution), result.is_loosest == is_loosest
  claim never panics

  predecessors = solution.order.immediate_predecessors()
  depths = depths_in(solution.order, predecessors)
  proof depths_rise(solution.order, depths)
  stages = stages_of(problem, depths)
  kept = stages.flat_map(stage => stage)
  proof stages_give_a_sequence(problem, depths, stages)
  kept_set = Set.of(kept)
  removed = List.filled_by(plan.steps.size, index => index).filter(index => not kept_set.has(index))
  links = links_of(plan, problem, solution)
  edges = edges_into(kept, problem, solution.order, predecessors)
  orderings = orderings_of(edges, links, problem, solution)

  // The start precedes every step and the goal, and every step precedes the goal.
  ordered_pairs = solution.order.pairs - (2 * problem.sequence.size + 1)
  loose = LoosePlan { kept, removed, stages, orderings, links, ordered_pairs, is_loosest }
  proof edges_are_drawn(loose, problem, solution, depths, edges)
  proof stages_are_earliest(loose, problem, solution.order, depths)
  loose
}

// For each node, the length of the longest chain that leads to it.
fn depths_in(order: Order, predecessors: [List<Size>]) -> List<Int> {
  proved require order.is_strict(), are_predecessors(order, predecessors)
  claim are_depths(order, result)
  claim never panics

  sequence = order.sequence()
  var depths = List.filled(order.size, 0)
  for at, node in sequence {
    invariant depths.size == order.size, every depth in depths { 0 <= depth <= at }
    invariant every done in 0..at { has_its_depth(order, depths, sequence[done]) }

    depths[node] = depth_after(predecessors[node], depths)
  }

  depths
}

fn depth_after(firsts: [Size], depths: [Int]) -> Int {
  proved require every first in firsts { first < depths.size }
  claim every first in firsts { depths[first] < result }
  claim result == 0 or any first in firsts { depths[first] + 1 == result }

  firsts.map(first => depths[first] + 1).max() else 0
}

// Groups the steps by depth. The start and the goal each have a depth to themselves.
fn stages_of(problem: Problem, depths: [Int]) -> List<List<Int>> {
  spec goal = problem.sequence.size + 1

  proved require problem.sequence.all_distinct(step => step),
    depths.size == goal + 1,
    0 < depths[goal] <= goal + 1
  proved require every node in 1..goal { 0 < depths[node] < depths[goal] }
  claim are_stages(problem, depths, result)
  claim never panics

  var stages = List.filled(depths[problem.goal_node()] - 1, List<Int>())
  for node in 1..problem.goal_node() {
    invariant every number, stage in stages { is_stage(problem, depths, number, stage, node) }

    stages[depths[node] - 1].push(problem.step(node))
  }

  stages.map(stage => stage.sorted())
}

// The edges between steps, listed by where they lead.
fn edges_into(
  kept: [Int],
  problem: Problem,
  order: Order,
  predecessors: [List<Size>],
) -> List<Edge> {
  proved require has_the_steps(problem, kept),
    problem.is_ordered_by(order),
    are_predecessors(order, predecessors)
  claim are_edges_into(kept, kept.size, problem, order, result)
  claim never panics

  var edges = List<Edge>()
  for at, step in kept {
    invariant are_edges_into(kept, at, problem, order, edges)

    node = 1 + (problem.sequence.find_where(index => index == step) else panic("it's a kept step"))
    prove step_of(problem, node) == step and place(kept, step) == at
    prove every other in 1..=problem.sequence.size {
      if place(kept, step_of(problem, other)) == at { other == node }
    }

    edges += edges_to(node, predecessors[node])
  }

  edges
}

fn edges_to(node: Size, firsts: [Size]) -> List<Edge> {
  proved require firsts.all_distinct(first => first)
  claim result.all_distinct(edge => edge)
  claim every edge in result {
    edge.1 == node and edge.0 != start_node and firsts.has(edge.0)
  }

  claim every first in firsts {
    first == start_node or any edge in result { edge.0 == first }
  }

  firsts.filter(first => first != start_node).map(first => (first, node))
}

fn links_of(plan: NumberedPlan, problem: Problem, solution: Solution) -> List<Link> {
  proved require problem.is_of(plan), problem.is_solved_by(solution), plan.names_each_fact()
  claim are_links(plan, problem, solution, result)
  claim never panics

  List.filled_by(problem.needs.size, id => {
    (supplier, consumer) = (solution.suppliers[id], problem.needs[id].consumer)
    Link {
      supplier: if supplier == start_node { :start } else { :step(problem.step(supplier)) },
      consumer: if consumer == problem.goal_node() { :goal } else { :step(problem.step(consumer)) },
      condition: plan.condition(problem.needs[id].condition),
    }
  })
}

// Gives each ordering all the links that it supplies or protects.
fn orderings_of(
  edges: [Edge],
  links: [Link],
  problem: Problem,
  solution: Solution,
) -> List<Ordering> {
  proved require problem.is_solved_by(solution), links.size == problem.needs.size
  proved require every edge in edges { is_ordering(solution.order, edge.0, edge.1) }
  proved require edges.all_distinct(edge => edge)
  claim are_orderings_for(edges, links, problem, solution, result)
  claim never panics

  served = needs_served(edges, problem, solution)
  proof orderings_join_steps(problem, solution.order)

  // Among millions of edges, looking each one up would miss the cache.
  List.filled_by(
    edges.size,
    at => ordering_of(edges[at], served.value_at(at), links, problem, solution),
  )
}

fn ordering_of(
  edge: Edge,
  ids: [Size],
  links: [Link],
  problem: Problem,
  solution: Solution,
) -> Ordering {
  proved require links.size == problem.needs.size,
    is_step(problem, edge.0),
    is_step(problem, edge.1)
  proved require not ids.is_empty(), every id in ids { serves(problem, solution, edge, id) }
  claim is_ordering_for(edge.0, edge.1, links, problem, solution, result)
  claim never panics

  reasons = ids.map(id => {
    is_supply = edge.0 == solution.suppliers[id] and edge.1 == problem.needs[id].consumer
    if is_supply { Reason.supplies(links[id]) } else { Reason.protects(links[id]) }
  })

  Ordering { before: problem.step(edge.0), after: problem.step(edge.1), reasons }
}

fn needs_served(edges: [Edge], problem: Problem, solution: Solution) -> Served {
  proved require problem.is_solved_by(solution),
    every edge in edges { is_ordering(solution.order, edge.0, edge.1) }
  proved require edges.all_distinct(edge => edge)
  claim result.keys() == edges
  claim every edge in edges {
    result.get(edge) is some(ids)
      and not ids.is_empty()
      and every id in ids { serves(problem, solution, edge, id) }
  }

  claim never panics

  var served: Served = Map.of(edges, edge => (edge, List<Size>()))
  for id in 0..problem.needs.size {
    invariant served.keys() == edges
    invariant every edge in edges {
      served.get(edge) is some(ids) and every other: Size {
        ids.has(other) == (other < id and serves(problem, solution, edge, other))
      }
    }

    note_need(edit served, id, problem, solution)
  }

  prove every edge in edges {
    any id in 0..problem.needs.size { serves(problem, solution, edge, id) }
  }

  served
}

// Adds a need to each edge that supplies or protects it.
fn note_need(edit served: Served, id: Size, problem: Problem, solution: Solution) {
  proved require problem.is_solved_by(solution), id < problem.needs.size
  claim served.keys() == (old served).keys()
  claim every edge: Edge {
    if solution.order.has(edge.0, edge.1) {
      gains(old served, served, edge, id, serves(problem, solution, edge, id))
    }
  }

  claim never panics

  (need, supplier) = (problem.needs[id], solution.suppliers[id])
  prove problem.is_linked(solution.order, supplier, need)
  note(edit served, (supplier, need.consumer), id)
  undoers = problem.undoers_of(need)
  for at, undoer in undoers {
    invariant every edge: Edge {
      if solution.order.has(edge.0, edge.1) {
        gains(
          old served,
          served,
          edge,
          id,
          (edge.0 == supplier and edge.1 == need.consumer)
            or (edge.1 == supplier and undoers[..at].has(edge.0))
            or (edge.0 == need.consumer and undoers[..at].has(edge.1)),
        )
      }
    }

    goes_first = solution.order.precedes(undoer, supplier)
    prove not (goes_first and solution.order.has(need.consumer, undoer))
    note(edit served, if goes_first { (undoer, supplier) } else { (need.consumer, undoer) }, id)
  }
}

fn note(edit served: Served, edge: Edge, id: Size) {
  claim served.keys() == (old served).keys()
  claim every other: Edge { gains(old served, served, other, id, other == edge) }

  if edit served.get(edge) is some(ids) { ids.push(id) }
}
