// What's true of every problem, and what it means to solve one.

part of problem

spec fn Problem.has_its_shape(self) -> Bool {
  @sequence.size + 2 <= max_size
    and (every need in @needs {
      start_node < need.consumer <= @sequence.size + 1
        and need.condition < @makers.size
        and negation(need.condition) < @makers.size
    })
    and (every nodes in @makers {
      is_rising(nodes) and every node in nodes { node <= @sequence.size }
    })
    and every need in @needs {
      every node in 0..=@sequence.size {
        not (@makes(node, need.condition) and @undoes(node, need))
      }
    }
}

spec fn is_rising(nodes: [Size]) -> Bool {
  every later, node in nodes {
    every at in 0..later { nodes[at] < node }
  }
}

pub spec fn Problem.makes(self, node: Size, condition: Size) -> Bool {
  @makers.get(condition) is some(nodes) and nodes.has(node)
}

pub spec fn Problem.undoes(self, node: Size, need: Need) -> Bool {
  @makes(node, negation(need.condition))
}

// Whether a supplier's work lasts until it's needed, when the nodes run in the order of their
// numbers.
spec fn Problem.lasts(self, supplier: Size, need: Need) -> Bool {
  supplier < need.consumer
    and @makes(supplier, need.condition)
    and every node in supplier + 1..need.consumer { not @undoes(node, need) }
}

// The same, for any sequence of the nodes.
pub spec fn Problem.lasts_in(self, nodes: [Size], supplier: Size, need: Need) -> Bool {
  position(nodes, supplier) < position(nodes, need.consumer)
    and @makes(supplier, need.condition)
    and every node: Size {
      not (@undoes(node, need)
        and position(nodes, supplier) < position(nodes, node) < position(nodes, need.consumer))
    }
}

pub spec fn node_makes(plan: NumberedPlan, sequence: [Size], node: Int, condition: Size) -> Bool {
  if node == start_node { return plan.start.get(condition) else false }
  sequence.get(node - 1) is some(index)
    and plan.steps.get(index) is some(step)
    and step.makes.has(condition)
}

pub spec fn node_needs(plan: NumberedPlan, sequence: [Size], node: Int, condition: Size) -> Bool {
  if node == sequence.size + 1 { return plan.goal.has(condition) }
  sequence.get(node - 1) is some(index)
    and plan.steps.get(index) is some(step)
    and step.needs.has(condition)
}

// Whether these are the needs of the nodes below `end`.
pub spec fn are_needs_of(plan: NumberedPlan, sequence: [Size], needs: [Need], end: Int) -> Bool {
  needs.all_distinct(need => need)
    and (every need in needs {
      need.consumer < end and node_needs(plan, sequence, need.consumer, need.condition)
    })
    and every node in 0..end {
      every condition: Size {
        if node_needs(plan, sequence, node, condition) {
          any need in needs { need.consumer == node and need.condition == condition }
        }
      }
    }
}

pub spec fn Problem.is_of(self, plan: NumberedPlan) -> Bool {
  plan.is_well_formed()
    and plan.is_carried_out_by(@sequence)
    and are_needs_of(plan, @sequence, @needs, @sequence.size + 2)
    and every node: Size {
      every condition: Size {
        @makes(node, condition) == node_makes(plan, @sequence, node, condition)
      }
    }
}

pub spec fn Problem.are_need_ids(self, ids: [Size]) -> Bool {
  ids.all_distinct(id => id) and every id in ids { id < @needs.size }
}

// Whether this is an order of the nodes, with the start first and the goal last.
pub spec fn Problem.is_ordered_by(self, order: Order) -> Bool {
  order.size == @sequence.size + 2
    and order.is_strict()
    and (every node in 1..order.size { order.has(start_node, node) })
    and every node in 0..order.size - 1 { order.has(node, order.size - 1) }
}

// Whether an order has a supplier before its need, and keeps every threat out from between them.
pub spec fn Problem.is_linked(self, order: Order, supplier: Size, need: Need) -> Bool {
  @makes(supplier, need.condition) and order.has(supplier, need.consumer) and every node: Size {
    if @undoes(node, need) { is_outside(order, node, supplier, need) }
  }
}

pub spec fn is_outside(order: Order, node: Size, supplier: Size, need: Need) -> Bool {
  node == need.consumer or order.has(node, supplier) or order.has(need.consumer, node)
}

// Whether putting `first` before `second` supplies or protects a link.
pub spec fn Problem.serves(self, first: Size, second: Size, supplier: Size, need: Need) -> Bool {
  (first == supplier and second == need.consumer)
    or (second == supplier and @undoes(first, need))
    or (first == need.consumer and @undoes(second, need))
}

// Whether two steps are next to each other in an order, so that they'll need a reason.
pub spec fn is_ordering(order: Order, first: Int, second: Int) -> Bool {
  first != start_node and second != order.size - 1 and order.is_direct(first, second)
}

// Whether an order links just the needs that aren't in `without`, with no ordering to spare.
pub spec fn Problem.links_all_but(self, without: [Size], order: Order, suppliers: [Size]) -> Bool {
  suppliers.size == @needs.size
    and @is_ordered_by(order)
    and (every id, need in @needs { without.has(id) or @is_linked(order, suppliers[id], need) })
    and every first in 0..order.size {
      every second in 0..order.size {
        if is_ordering(order, first, second) {
          any id, need in @needs {
            not without.has(id) and @serves(first, second, suppliers[id], need)
          }
        }
      }
    }
}

pub spec fn Problem.is_solved_by(self, solution: Solution) -> Bool {
  @links_all_but([], solution.order, solution.suppliers)
}

// Whatever holds was made by some node, and hasn't been undone since.
proof fn has_a_last_maker(plan: NumberedPlan, sequence: [Size], count: Int, condition: Size) {
  require plan.are_steps(sequence),
    0 <= count <= sequence.size,
    plan.holds(sequence, count, condition)
  claim any maker in 0..=count {
    node_makes(plan, sequence, maker, condition) and every node in maker + 1..=count {
      not node_makes(plan, sequence, node, negation(condition))
    }
  }

  decreases count

  if not node_makes(plan, sequence, count, condition) {
    has_a_last_maker(plan, sequence, count - 1, condition)
  }
}

// Whether a sequence has some of the problem's steps, and turns no ordered pair of them round.
pub spec fn Problem.allows(self, order: Order, steps: [Size]) -> Bool {
  every later, step in steps {
    @sequence.has(step) and every at in 0..later {
      not order.has(position(@sequence, step) + 1, position(@sequence, steps[at]) + 1)
    }
  }
}

// The number that a problem gives to a node of some of its steps.
spec fn Problem.node_of(self, steps: [Size], node: Int) -> Int {
  if node == start_node { return start_node }
  if steps.get(node - 1) is some(step) { position(@sequence, step) + 1 } else { @sequence.size + 1 }
}

spec fn Problem.are_nodes_in(self, steps: [Size], nodes: [Size?]) -> Bool {
  every node, other in nodes {
    if other is some(found) { found <= steps.size + 1 and @node_of(steps, found) == node }
  }
}

// A link is intact in any allowed sequence that has both of its ends.
proof fn link_survives(
  problem: Problem,
  plan: NumberedPlan,
  solution: Solution,
  steps: [Size],
  id: Int,
  supplier: Int,
  consumer: Int,
) {
  require problem.is_of(plan),
    problem.is_solved_by(solution),
    problem.allows(solution.order, steps),
    plan.are_steps(steps)
  require 0 <= id < problem.needs.size,
    0 <= supplier <= steps.size + 1,
    0 <= consumer <= steps.size + 1
  require problem.node_of(steps, supplier) == solution.suppliers[id],
    problem.node_of(steps, consumer) == problem.needs[id].consumer

  spec need = problem.needs[id]
  claim supplier < consumer, node_makes(plan, steps, supplier, need.condition)
  claim every node in supplier + 1..consumer {
    not node_makes(plan, steps, node, negation(need.condition))
  }

  prove problem.is_linked(solution.order, solution.suppliers[id], need)
  prove every later in 0..=steps.size + 1 {
    every node in 0..later {
      problem.node_of(steps, later) != problem.node_of(steps, node)
        and not solution.order.has(problem.node_of(steps, later), problem.node_of(steps, node))
    }
  }

  prove every node in 1..=steps.size {
    if node_makes(plan, steps, node, negation(need.condition)) {
      problem.undoes(problem.node_of(steps, node), need)
    }
  }
}

// Leaving steps out puts no threat inside a link.
proof fn lasts_in_a_part(
  problem: Problem,
  plan: NumberedPlan,
  part: [Size],
  need: Need,
  changer: Size,
  supplier: Int,
  consumer: Int,
) {
  require problem.is_of(plan), is_part_of(part, problem.sequence), problem.lasts(changer, need)
  require 0 <= supplier <= part.size + 1, 0 <= consumer <= part.size + 1
  require problem.node_of(part, supplier) == changer,
    problem.node_of(part, consumer) == need.consumer
  claim supplier < consumer, node_makes(plan, part, supplier, need.condition)
  claim every node in supplier + 1..consumer {
    not node_makes(plan, part, node, negation(need.condition))
  }
}

proof fn stays_made(plan: NumberedPlan, steps: [Size], maker: Int, count: Int, condition: Size) {
  require plan.are_steps(steps),
    0 <= maker <= count <= steps.size,
    node_makes(plan, steps, maker, condition)
  require every node in maker + 1..=count { not node_makes(plan, steps, node, negation(condition)) }
  claim plan.holds(steps, count, condition)
  decreases count

  if maker < count { stays_made(plan, steps, maker, count - 1, condition) }
}

pub spec fn Problem.has_suppliers_in(self, solution: Solution, steps: [Size]) -> Bool {
  every supplier in solution.suppliers {
    if @sequence.get(supplier - 1) is some(step) { steps.has(step) }
  }
}

proof fn need_is_met(
  problem: Problem,
  plan: NumberedPlan,
  solution: Solution,
  steps: [Size],
  count: Int,
  condition: Size,
) {
  require problem.is_of(plan),
    problem.is_solved_by(solution),
    problem.allows(solution.order, steps),
    plan.are_steps(steps)
  require problem.has_suppliers_in(solution, steps),
    0 <= count <= steps.size,
    node_needs(plan, steps, count + 1, condition)
  claim plan.holds(steps, count, condition)

  consumer = problem.node_of(steps, count + 1)
  prove node_needs(plan, problem.sequence, consumer, condition)
  if problem.needs.find_where(need => need.consumer == consumer and need.condition == condition)
      is some(id) {
    prove problem.is_linked(solution.order, solution.suppliers[id], problem.needs[id])
    supplier = if problem.sequence.get(solution.suppliers[id] - 1) is some(step) {
      position(steps, step) + 1
    } else {
      start_node
    }

    link_survives(problem, plan, solution, steps, id, supplier, count + 1)
    stays_made(plan, steps, supplier, count, condition)
  }
}

// So a step that supplies nothing can be left out.
pub proof fn suppliers_are_enough(
  problem: Problem,
  plan: NumberedPlan,
  solution: Solution,
  steps: [Size],
) {
  require problem.is_of(plan),
    problem.is_solved_by(solution),
    problem.allows(solution.order, steps),
    plan.are_steps(steps)
  require problem.has_suppliers_in(solution, steps)
  claim plan.works(steps)

  prove every at, index in steps {
    every condition in plan.steps[index].needs { plan.holds(steps, at, condition) }
  } by {
    need_is_met(problem, plan, solution, steps, at, condition)
  }

  prove every condition in plan.goal { plan.holds(steps, steps.size, condition) } by {
    need_is_met(problem, plan, solution, steps, steps.size, condition)
  }
}

// Whether a link and its protections are among some direct orderings.
spec fn Problem.is_linked_by(self, direct: [BitSet], supplier: Size, need: Need) -> Bool {
  has_edge(direct, supplier, need.consumer) and every node: Size {
    if @undoes(node, need) {
      node == need.consumer
        or has_edge(direct, node, supplier)
        or has_edge(direct, need.consumer, node)
    }
  }
}

// Whether `after` has all the edges of `before`, and otherwise just those of one link.
spec fn Problem.gains_only(
  self,
  before: [BitSet],
  after: [BitSet],
  supplier: Size,
  need: Need,
  places: [Int],
) -> Bool {
  supplied_at = places.get(supplier) else 0
  every first: Size {
    every second: Size {
      if has_edge(before, first, second) {
        has_edge(after, first, second)
      } else if has_edge(after, first, second) {
        (first == supplier and second == need.consumer)
          or (second == supplier
            and @undoes(first, need)
            and (places.get(first) else 0) < supplied_at)
          or (first == need.consumer
            and second != first
            and @undoes(second, need)
            and (places.get(second) else 0) >= supplied_at)
      }
    }
  }
}

spec fn has_edge(direct: [BitSet], first: Int, second: Int) -> Bool {
  direct.get(second) is some(firsts) and firsts.has(first)
}

spec fn goes_forward(nodes: [Size], first: Size, second: Size) -> Bool {
  position(nodes, first) < position(nodes, second)
}

// Whether this sequence of all the nodes leaves every link intact.
pub spec fn Problem.is_run_by(self, nodes: [Size], suppliers: [Size]) -> Bool {
  lists_each_node(nodes, @sequence.size + 2)
    and nodes[0] == start_node
    and nodes[@sequence.size + 1] == @sequence.size + 1
    and suppliers.size == @needs.size
    and every id, need in @needs { @lasts_in(nodes, suppliers[id], need) }
}

pub proof fn sequence_keeps_links(problem: Problem, solution: Solution, nodes: [Size]) {
  require problem.is_solved_by(solution), lists_each_node(nodes, solution.order.size)
  require every later, node in nodes {
    every at in 0..later { not solution.order.has(node, nodes[at]) }
  }

  claim problem.is_run_by(nodes, solution.suppliers)

  prove every first: Size {
    every second: Size {
      if solution.order.has(first, second) { goes_forward(nodes, first, second) }
    }
  }

  prove nodes.has(start_node) and nodes.has(problem.sequence.size + 1)
  prove not solution.order.has(start_node, nodes[0]),
    not solution.order.has(nodes[nodes.size - 1], nodes.size - 1)
}
