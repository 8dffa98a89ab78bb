// Why the answer that's made from a solution keeps every promise.

part of answer

spec fn is_step(problem: Problem, node: Int) -> Bool { 1 <= node <= problem.sequence.size }

// This is -1 for the start and the goal.
spec fn step_of(problem: Problem, node: Int) -> Int {
  if problem.sequence.get(node - 1) is some(step) { step } else { -1 }
}

// This is the goal's node for a step that isn't kept.
spec fn node_of(problem: Problem, step: Int) -> Int {
  claim 1 <= result <= problem.sequence.size + 1
  claim if is_step(problem, result) { step_of(problem, result) == step }

  1 + (problem.sequence.find_where(index => index == step) else problem.sequence.size)
}

spec fn has_the_steps(problem: Problem, kept: [Int]) -> Bool {
  kept.all_distinct(step => step)
    and (every step in kept { is_step(problem, node_of(problem, step)) })
    and every node in 1..=problem.sequence.size {
      kept.has(step_of(problem, node)) and node_of(problem, step_of(problem, node)) == node
    }
}

spec fn are_predecessors(order: Order, predecessors: [List<Size>]) -> Bool {
  predecessors.size == order.size
    and every node, firsts in predecessors { order.are_just_before(firsts, node) }
}

spec fn has_its_depth(order: Order, depths: [Int], node: Int) -> Bool {
  depth = depths.get(node) else return false
  (every first, less in depths {
    if order.is_direct(first, node) { less < depth }
  })
    and (depth == 0
      or any first, less in depths { order.is_direct(first, node) and less + 1 == depth })
}

spec fn are_depths(order: Order, depths: [Int]) -> Bool {
  depths.size == order.size and every node, depth in depths {
    0 <= depth <= order.size and has_its_depth(order, depths, node)
  }
}

proof fn depth_rises(order: Order, depths: [Int], first: Int, second: Int) {
  require order.is_strict(), are_depths(order, depths), order.has(first, second)
  claim depths[first] < depths[second]
  decreases depths[second]

  has_a_last_step(order, first, second)
  if range_list(0, order.size)
        .first_where(node => order.is_direct(node, second) and order.has(first, node))
      is some(last) {
    depth_rises(order, depths, first, last)
  }
}

proof fn depths_rise(order: Order, depths: [Int]) {
  require order.is_strict(), are_depths(order, depths)
  claim every first in 0..order.size {
    every second in 0..order.size {
      if order.has(first, second) { depths[first] < depths[second] }
    }
  } by {
    depth_rises(order, depths, first, second)
  }
}

proof fn no_depth_is_skipped(order: Order, depths: [Int], node: Int, depth: Int) {
  require are_depths(order, depths), 0 <= node < order.size, 0 <= depth <= depths[node]
  claim any found in depths { found == depth }
  decreases depths[node]

  if depth < depths[node] and depths.find_where(less => less + 1 == depths[node]) is some(first) {
    no_depth_is_skipped(order, depths, first, depth)
  }
}

// Whether a stage has just the steps of its depth, among the nodes below `end`.
spec fn is_stage(problem: Problem, depths: [Int], number: Int, stage: [Int], end: Int) -> Bool {
  stage.all_distinct(step => step) and every step: Int {
    stage.has(step)
      == (node_of(problem, step) < end and depth_of(problem, depths, step) == number + 1)
  }
}

spec fn depth_of(problem: Problem, depths: [Int], step: Int) -> Int {
  depths.get(node_of(problem, step)) else 0
}

spec fn are_stages(problem: Problem, depths: [Int], stages: [List<Int>]) -> Bool {
  goal = problem.sequence.size + 1
  depths.size == goal + 1
    and stages.size == depths[goal] - 1
    and (every node in 1..goal { 0 < depths[node] < depths[goal] })
    and every number, stage in stages { is_stage(problem, depths, number, stage, goal) }
}

spec fn is_by_depth(problem: Problem, depths: [Int], kept: [Int]) -> Bool {
  every later, step in kept {
    every at in 0..later {
      depth_of(problem, depths, kept[at]) <= depth_of(problem, depths, step)
    }
  }
}

proof fn stages_join(problem: Problem, depths: [Int], stages: [List<Int>]) {
  require every number, stage in stages {
    is_stage(problem, depths, number, stage, problem.sequence.size + 1)
  }

  spec kept = stages.flat_map(stage => stage)
  claim every step: Int {
    kept.has(step)
      == (is_step(problem, node_of(problem, step))
        and 1 <= depth_of(problem, depths, step) <= stages.size)
  }

  claim kept.all_distinct(step => step), is_by_depth(problem, depths, kept)

  decreases stages.size

  if stages.last() is some(last) {
    rest = stages[..stages.size - 1]
    prove kept == rest.flat_map(stage => stage) + last
    stages_join(problem, depths, rest)
  }
}

proof fn stages_give_a_sequence(problem: Problem, depths: [Int], stages: [List<Int>]) {
  require are_stages(problem, depths, stages), problem.sequence.all_distinct(step => step)

  spec kept = stages.flat_map(stage => stage)
  claim has_the_steps(problem, kept), is_by_depth(problem, depths, kept)

  stages_join(problem, depths, stages)
}

// Whether these are the edges that lead to the first `count` kept steps, in that order.
spec fn are_edges_into(
  kept: [Int],
  count: Int,
  problem: Problem,
  order: Order,
  edges: [Edge],
) -> Bool {
  edges.all_distinct(edge => edge)
    and (every edge in edges {
      is_ordering(order, edge.0, edge.1) and place(kept, step_of(problem, edge.1)) < count
    })
    and (every at in 1..edges.size {
      place(kept, step_of(problem, edges[at - 1].1)) <= place(kept, step_of(problem, edges[at].1))
    })
    and every first in 0..order.size {
      every second in 1..=problem.sequence.size {
        if is_ordering(order, first, second) and place(kept, step_of(problem, second)) < count {
          any edge in edges { edge.0 == first and edge.1 == second }
        }
      }
    }
}

proof fn orderings_join_steps(problem: Problem, order: Order) {
  require problem.is_ordered_by(order)
  claim every first: Int {
    every second: Int {
      if order.has(first, second) { first != order.size - 1 and second != start_node }
    }
  }
}

spec fn is_supplier(problem: Problem, supplier: Supplier, node: Int) -> Bool {
  if supplier is :step(step) {
    is_step(problem, node) and step == step_of(problem, node)
  } else {
    node == start_node
  }
}

spec fn is_consumer(problem: Problem, consumer: Consumer, node: Int) -> Bool {
  if consumer is :step(step) {
    is_step(problem, node) and step == step_of(problem, node)
  } else {
    node == problem.sequence.size + 1
  }
}

spec fn are_links(plan: NumberedPlan, problem: Problem, solution: Solution, links: [Link]) -> Bool {
  links.size == problem.needs.size == solution.suppliers.size and every id, link in links {
    is_supplier(problem, link.supplier, solution.suppliers[id])
      and is_consumer(problem, link.consumer, problem.needs[id].consumer)
      and is_condition(plan, link.condition, problem.needs[id].condition)
  }
}

spec fn serves(problem: Problem, solution: Solution, edge: Edge, id: Int) -> Bool {
  problem.needs.get(id) is some(need)
    and solution.suppliers.get(id) is some(supplier)
    and problem.serves(edge.0, edge.1, supplier, need)
}

// Whether an edge has the needs that it had, and one more if `is_added`.
spec fn gains(before: Served, after: Served, edge: Edge, id: Size, is_added: Bool) -> Bool {
  had = before.get(edge) else return true
  after.get(edge) is some(ids) and every other: Size {
    ids.has(other) == (had.has(other) or (is_added and other == id))
  }
}

spec fn is_ordering_for(
  first: Size,
  second: Size,
  links: [Link],
  problem: Problem,
  solution: Solution,
  ordering: Ordering,
) -> Bool {
  ordering.before == step_of(problem, first)
    and ordering.after == step_of(problem, second)
    and not ordering.reasons.is_empty()
    and every reason in ordering.reasons {
      any id, link in links {
        problem.needs.get(id) is some(need)
          and solution.suppliers.get(id) is some(supplier)
          and problem.serves(first, second, supplier, need)
          and match reason {
            :supplies(cited) => cited == link and first == supplier and second == need.consumer
            :protects(cited) =>
              cited == link and not (first == supplier and second == need.consumer)
          }
      }
    }
}

spec fn are_orderings_for(
  edges: [Edge],
  links: [Link],
  problem: Problem,
  solution: Solution,
  orderings: [Ordering],
) -> Bool {
  orderings.size == edges.size and every at, edge in edges {
    is_ordering_for(edge.0, edge.1, links, problem, solution, orderings[at])
  }
}

// Whether an answer has the problem's steps, and an ordering for each two that are next to each
// other.
spec fn draws(loose: LoosePlan, problem: Problem, order: Order) -> Bool {
  problem.is_ordered_by(order)
    and has_the_steps(problem, loose.kept)
    and promises.has_listed_orderings(loose)
    and loose.orderings.all_distinct(ordering => (ordering.before, ordering.after))
    and (every ordering in loose.orderings {
      is_ordering(order, node_of(problem, ordering.before), node_of(problem, ordering.after))
    })
    and every first in 1..=problem.sequence.size {
      every second in 1..=problem.sequence.size {
        if order.is_direct(first, second) {
          any ordering in loose.orderings {
            ordering.before == step_of(problem, first)
              and ordering.after == step_of(problem, second)
          }
        }
      }
    }
}

spec fn has_reasons(loose: LoosePlan, problem: Problem, solution: Solution) -> Bool {
  every ordering in loose.orderings {
    is_ordering_for(
      node_of(problem, ordering.before),
      node_of(problem, ordering.after),
      loose.links,
      problem,
      solution,
      ordering,
    )
  }
}

proof fn edges_are_drawn(
  loose: LoosePlan,
  problem: Problem,
  solution: Solution,
  depths: [Int],
  edges: [Edge],
) {
  require problem.is_ordered_by(solution.order), has_the_steps(problem, loose.kept)
  require are_depths(solution.order, depths), is_by_depth(problem, depths, loose.kept)
  require are_edges_into(loose.kept, loose.kept.size, problem, solution.order, edges)
  require are_orderings_for(edges, loose.links, problem, solution, loose.orderings)
  claim draws(loose, problem, solution.order), has_reasons(loose, problem, solution)

  orderings_join_steps(problem, solution.order)
  prove every at, ordering in loose.orderings {
    ordering.before == step_of(problem, edges[at].0)
      and ordering.after == step_of(problem, edges[at].1)
  }

  prove every at, ordering in loose.orderings {
    node_of(problem, ordering.before) == edges[at].0
      and node_of(problem, ordering.after) == edges[at].1
  }

  prove every ordering in loose.orderings {
    depth_of(problem, depths, ordering.before) < depth_of(problem, depths, ordering.after)
  }

  prove promises.has_listed_orderings(loose)
}

proof fn stages_are_earliest(loose: LoosePlan, problem: Problem, order: Order, depths: [Int]) {
  require draws(loose, problem, order),
    are_depths(order, depths),
    are_stages(problem, depths, loose.stages)
  require loose.stages.flat_map(stage => stage) == loose.kept
  claim promises.has_earliest_stages(loose)

  orderings_join_steps(problem, order)
  prove every step in loose.kept {
    stage_of(loose, step) == depth_of(problem, depths, step) - 1
  } by {
    prove loose.stages[depth_of(problem, depths, step) - 1].has(step)
  }

  prove every number, stage in loose.stages { not stage.is_empty() } by {
    no_depth_is_skipped(order, depths, order.size - 1, number + 1)
    prove every node in 1..=problem.sequence.size {
      if depths[node] == number + 1 { stage.has(step_of(problem, node)) }
    }
  }

  orderings_give_depths(loose, problem, order, depths)
}

proof fn orderings_give_depths(loose: LoosePlan, problem: Problem, order: Order, depths: [Int]) {
  require draws(loose, problem, order), are_depths(order, depths), depths[start_node] == 0
  claim every ordering in loose.orderings {
    loose.kept.has(ordering.before)
      and loose.kept.has(ordering.after)
      and depth_of(problem, depths, ordering.before) < depth_of(problem, depths, ordering.after)
  }

  claim every step in loose.kept {
    depth_of(problem, depths, step) == 1 or any ordering in loose.orderings {
      ordering.after == step
        and depth_of(problem, depths, ordering.before) + 1 == depth_of(problem, depths, step)
    }
  } by {
    depth_rises(order, depths, start_node, node_of(problem, step))
    prove has_its_depth(order, depths, node_of(problem, step))
  }

  orderings_join_steps(problem, order)
}

// What `of` shows of its answer. The lemmas below get the remaining promises from this.
pub spec fn describes(
  loose: LoosePlan,
  plan: NumberedPlan,
  problem: Problem,
  solution: Solution,
) -> Bool {
  draws(loose, problem, solution.order)
    and has_reasons(loose, problem, solution)
    and are_links(plan, problem, solution, loose.links)
    and promises.has_earliest_stages(loose)
    and loose.ordered_pairs == solution.order.pairs - (2 * problem.sequence.size + 1)
    and (every step: Int {
      loose.removed.has(step) == (0 <= step < plan.steps.size and not loose.kept.has(step))
    })
    and every at in 1..loose.removed.size { loose.removed[at - 1] < loose.removed[at] }
}

// The orderings lead from one step to another exactly when the search's order has that pair.
proof fn chain_matches(loose: LoosePlan, problem: Problem, order: Order, from: Int, to: Int) {
  require draws(loose, problem, order),
    is_step(problem, node_of(problem, from)),
    is_step(problem, node_of(problem, to))
  claim leads(loose, from, to) == order.has(node_of(problem, from), node_of(problem, to))
  decreases place(loose.kept, to)

  orderings_join_steps(problem, order)
  prove every ordering in loose.orderings {
    if ordering.after == to {
      leads(loose, from, ordering.before)
        == order.has(node_of(problem, from), node_of(problem, ordering.before))
    }
  } by {
    chain_matches(loose, problem, order, from, ordering.before)
  }

  if order.has(node_of(problem, from), node_of(problem, to)) {
    has_a_last_step(order, node_of(problem, from), node_of(problem, to))
  }
}

proof fn chains_match(loose: LoosePlan, problem: Problem, order: Order) {
  require draws(loose, problem, order)
  claim every from in loose.kept {
    every to in loose.kept {
      leads(loose, from, to) == order.has(node_of(problem, from), node_of(problem, to))
    }
  } by {
    chain_matches(loose, problem, order, from, to)
  }
}

proof fn no_ordering_is_spare(loose: LoosePlan, problem: Problem, order: Order) {
  require draws(loose, problem, order)
  claim promises.has_no_spare_ordering(loose)

  chains_match(loose, problem, order)
}

proof fn kept_has_each_node(problem: Problem, kept: [Int]) {
  require has_the_steps(problem, kept)
  claim is_permutation(
    kept.map(step => node_of(problem, step)),
    range_list(1, problem.sequence.size + 1),
  )

  nodes = kept.map(step => node_of(problem, step))
  all = range_list(1, problem.sequence.size + 1)
  prove every node in all { nodes.has(node) }
  prove every node in nodes + all { nodes.count_of(node) == all.count_of(node) } by {
    is_counted_once(nodes, node)
    is_counted_once(all, node)
  }
}

proof fn is_counted_once(nodes: [Int], node: Int) {
  require nodes.all_distinct(other => other)
  claim nodes.count_of(node) == Int(nodes.has(node))
}

proof fn rank_matches(loose: LoosePlan, problem: Problem, order: Order, to: Int) {
  require draws(loose, problem, order), any step in loose.kept { step == to }
  claim loose.kept.count(from => leads(loose, from, to)) == order.rank(node_of(problem, to)) - 1

  (node, goal) = (node_of(problem, to), problem.sequence.size + 1)
  nodes = loose.kept.map(step => node_of(problem, step))
  chains_match(loose, problem, order)
  kept_has_each_node(problem, loose.kept)
  prove order.has(start_node, node) and not order.has(goal, node)
  prove loose.kept.count(from => leads(loose, from, to))
    == nodes.count(first => order.has(first, node))
  prove range_list(0, order.size) == [0] + range_list(1, goal) + [goal]
}

proof fn pairs_match(loose: LoosePlan, problem: Problem, order: Order) {
  require draws(loose, problem, order)
  claim promises.ordered_pairs(loose) == order.pairs - (2 * problem.sequence.size + 1)

  goal = problem.sequence.size + 1
  nodes = loose.kept.map(step => node_of(problem, step))
  kept_has_each_node(problem, loose.kept)
  pairs_are_counted(order)
  prove every to in loose.kept {
    loose.kept.count(from => leads(loose, from, to)) == order.rank(node_of(problem, to)) - 1
  } by {
    rank_matches(loose, problem, order, to)
  }

  prove promises.ordered_pairs(loose) == nodes.sum(node => order.rank(node) - 1)
  ends_have_their_ranks(problem, order)
  prove range_list(1, goal).sum(node => order.rank(node) - 1)
    == range_list(1, goal).sum(node => order.rank(node)) - problem.sequence.size
}

proof fn ends_have_their_ranks(problem: Problem, order: Order) {
  require problem.is_ordered_by(order)
  claim order.rank(start_node) == 0, order.rank(order.size - 1) == order.size - 1

  orderings_join_steps(problem, order)
}

// Everything that an answer was made from.
pub spec fn comes_from(
  loose: LoosePlan,
  source: Plan,
  plan: NumberedPlan,
  problem: Problem,
  solution: Solution,
) -> Bool {
  plan.stands_for(source)
    and problem.is_of(plan)
    and problem.is_solved_by(solution)
    and describes(loose, plan, problem, solution)
}

proof fn undoers_match(
  loose: LoosePlan,
  source: Plan,
  plan: NumberedPlan,
  problem: Problem,
  solution: Solution,
  id: Int,
) {
  require plan.stands_for(source),
    problem.is_of(plan),
    has_the_steps(problem, loose.kept),
    are_links(plan, problem, solution, loose.links),
    0 <= id < loose.links.size
  claim every step in loose.kept {
    promises.undoes(source, step, loose.links[id].condition)
      == problem.undoes(node_of(problem, step), problem.needs[id])
  } by {
    makes_what_it_sets(plan, source, step, negation(problem.needs[id].condition))
  }
}

proof fn link_is_protected(
  loose: LoosePlan,
  source: Plan,
  plan: NumberedPlan,
  problem: Problem,
  solution: Solution,
  id: Int,
) {
  require comes_from(loose, source, plan, problem, solution), 0 <= id < loose.links.size
  claim promises.is_protected(source, loose, loose.links[id])

  (link, need, supplier) = (loose.links[id], problem.needs[id], solution.suppliers[id])
  prove problem.is_linked(solution.order, supplier, need)
  prove node_makes(plan, problem.sequence, supplier, need.condition)
  if link.supplier is :step(step) { makes_what_it_sets(plan, source, step, need.condition) }
  prove promises.supplies(source, link.supplier, link.condition)
  chains_match(loose, problem, solution.order)
  orderings_join_steps(problem, solution.order)
  undoers_match(loose, source, plan, problem, solution, id)
}

proof fn reasons_are_true(
  loose: LoosePlan,
  source: Plan,
  plan: NumberedPlan,
  problem: Problem,
  solution: Solution,
) {
  require comes_from(loose, source, plan, problem, solution)
  claim promises.has_true_reasons(source, loose)

  prove every ordering in loose.orderings {
    loose.kept.has(ordering.before) and loose.kept.has(ordering.after)
  }

  prove every id, link in loose.links {
    every step in loose.kept {
      promises.undoes(source, step, link.condition)
        == problem.undoes(node_of(problem, step), problem.needs[id])
    }
  } by {
    undoers_match(loose, source, plan, problem, solution, id)
  }
}

proof fn requirement_matches(
  loose: LoosePlan,
  source: Plan,
  plan: NumberedPlan,
  problem: Problem,
  consumer: Consumer,
  node: Int,
  condition: Condition,
) {
  require plan.stands_for(source),
    plan.are_steps(problem.sequence),
    has_the_steps(problem, loose.kept),
    is_consumer(problem, consumer, node)
  claim promises.requires(source, loose, consumer, condition) == any number: Size {
    is_condition(plan, condition, number) and node_needs(plan, problem.sequence, node, number)
  }
}

proof fn requirement_is_linked(
  loose: LoosePlan,
  source: Plan,
  plan: NumberedPlan,
  problem: Problem,
  solution: Solution,
  consumer: Consumer,
  condition: Condition,
) {
  require plan.stands_for(source),
    problem.is_of(plan),
    has_the_steps(problem, loose.kept),
    are_links(plan, problem, solution, loose.links)
  require promises.requires(source, loose, consumer, condition)
  claim any link in loose.links { link.consumer == consumer and link.condition == condition }

  node = if consumer is :step(step) { node_of(problem, step) } else { problem.sequence.size + 1 }
  requirement_matches(loose, source, plan, problem, consumer, node, condition)
}

proof fn links_match_requirements(
  loose: LoosePlan,
  source: Plan,
  plan: NumberedPlan,
  problem: Problem,
  solution: Solution,
) {
  require plan.stands_for(source),
    problem.is_of(plan),
    has_the_steps(problem, loose.kept),
    are_links(plan, problem, solution, loose.links)
  claim promises.has_one_link_each(source, loose)

  prove every consumer: Consumer {
    every condition: Condition {
      if promises.requires(source, loose, consumer, condition) {
        any link in loose.links { link.consumer == consumer and link.condition == condition }
      }
    }
  } by {
    requirement_is_linked(loose, source, plan, problem, solution, consumer, condition)
  }
}

pub spec fn are_the_same(steps: [Size], kept: [Int]) -> Bool {
  steps.size == kept.size and every at, step in steps { step == kept[at] }
}

pub proof fn kept_carries_it_out(
  loose: LoosePlan,
  plan: NumberedPlan,
  problem: Problem,
  solution: Solution,
  steps: [Size],
) {
  require problem.is_of(plan),
    problem.is_solved_by(solution),
    describes(loose, plan, problem, solution),
    are_the_same(steps, loose.kept)
  claim plan.is_carried_out_by(steps),
    problem.allows(solution.order, steps),
    steps.size == problem.sequence.size
  claim every step in problem.sequence { steps.has(step) }

  kept_has_each_node(problem, loose.kept)
  prove every at, step in problem.sequence { steps.has(step) } by {
    prove loose.kept.has(step_of(problem, at + 1))
  }

  prove loose.is_followed_by(loose.kept)
  prove every later, step in loose.kept {
    every at in 0..later {
      not solution.order.has(node_of(problem, step), node_of(problem, loose.kept[at]))
    }
  } by {
    chain_matches(loose, problem, solution.order, step, loose.kept[at])
    promises.chain_is_followed(loose, loose.kept, step, loose.kept[at])
  }

  suppliers_are_enough(problem, plan, solution, steps)
}

// If a step supplied no link, the others would work without it.
proof fn needed_step_serves(
  loose: LoosePlan,
  plan: NumberedPlan,
  problem: Problem,
  solution: Solution,
  steps: [Size],
  at: Int,
) {
  require problem.is_of(plan),
    problem.is_solved_by(solution),
    are_links(plan, problem, solution, loose.links)
  require plan.are_steps(steps),
    problem.allows(solution.order, steps),
    every step in problem.sequence { steps.has(step) }
  require 0 <= at < steps.size, not plan.works(steps.without(at))
  claim any link in loose.links { link.supplier == :step(steps[at]) }

  if not solution.suppliers.any(node => step_of(problem, node) == steps[at]) {
    suppliers_are_enough(problem, plan, solution, steps.without(at))
  }
}

pub proof fn keeps_every_promise(
  loose: LoosePlan,
  source: Plan,
  plan: NumberedPlan,
  problem: Problem,
  solution: Solution,
  steps: [Size],
) {
  require comes_from(loose, source, plan, problem, solution), are_the_same(steps, loose.kept)
  require every at in 0..steps.size { is_needed(plan, steps, at) }
  claim promises.are_kept(source, loose)

  kept_carries_it_out(loose, plan, problem, solution, steps)
  prove promises.lists_each_step_once(source, loose)
  prove every at, step in steps {
    if not plan.steps[step].must_keep {
      any link in loose.links { link.supplier == :step(step) }
    }
  } by {
    needed_step_serves(loose, plan, problem, solution, steps, at)
  }

  prove promises.keeps_what_serves(source, loose)
  no_ordering_is_spare(loose, problem, solution.order)
  pairs_match(loose, problem, solution.order)
  links_match_requirements(loose, source, plan, problem, solution)
  prove every id, link in loose.links { promises.is_protected(source, loose, link) } by {
    link_is_protected(loose, source, plan, problem, solution, id)
  }

  reasons_are_true(loose, source, plan, problem, solution)
}
