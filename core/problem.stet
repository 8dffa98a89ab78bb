// The choices that loosening has to make: a supplier for each need, and a side of that link for
// each step that would undo it.
//
// Steps are nodes here, numbered along a working sequence. The first node is the start, which makes
// the starting conditions, and the last is the goal, which has needs as a step does.

part proofs/problem

import bitset { BitSet }
import ./numbered { NumberedPlan, negation, opposite, position }
import ./order { Order, lists_each_node, max_size }
import ./sequences { is_part_of }

pub const start_node = 0

pub data Need { consumer: Size, condition: Size }

pub type Problem {
  // The plan's index for each node between the start and the goal.
  pub readonly sequence: List<Size>,
  // These are in the order of their consumers.
  pub readonly needs: List<Need>,
  // For each condition, the nodes that make it hold, in rising order.
  makers: List<List<Size>>,
  // The suppliers that were chosen before some steps were removed, and that are still there.
  standing: Map<Need, Size> = Map(),
}
  claim @has_its_shape()
  claim every need in @needs {
    any supplier in 0..need.consumer { @lasts(supplier, need) }
  }
  claim every need, supplier in @standing { @lasts(supplier, need) }

// A supplier for each need, and an order that protects all of those links.
pub data Solution { suppliers: List<Size>, order: Order }

// `sequence` has to be a working sequence of the plan's steps.
pub fn Problem.new(plan: NumberedPlan, sequence: [Size]) -> Problem {
  proved require plan.is_well_formed(),
    plan.is_carried_out_by(sequence),
    sequence.size + 2 <= max_size
  claim result.is_of(plan), result.sequence == sequence
  claim never panics

  needs = needs_in(plan, sequence)
  prove every need in needs {
    any maker in 0..need.consumer {
      node_makes(plan, sequence, maker, need.condition) and every node in maker + 1..need.consumer {
        not node_makes(plan, sequence, node, negation(need.condition))
      }
    }
  } by {
    has_a_last_maker(plan, sequence, need.consumer - 1, need.condition)
  }

  Problem { sequence, needs, makers: makers_in(plan, sequence) }
}

fn needs_in(plan: NumberedPlan, sequence: [Size]) -> List<Need> {
  proved require plan.is_well_formed(), plan.are_steps(sequence)
  claim are_needs_of(plan, sequence, result, sequence.size + 2)

  var needs = List<Need>()
  for at, index in sequence {
    invariant are_needs_of(plan, sequence, needs, at + 1)

    needs += needs_of(at + 1, plan.steps[index].needs)
  }

  needs + needs_of(sequence.size + 1, plan.goal)
}

fn needs_of(consumer: Size, conditions: [Size]) -> List<Need> {
  conditions.map(condition => Need { consumer, condition })
}

fn makers_in(plan: NumberedPlan, sequence: [Size]) -> List<List<Size>> {
  proved require plan.is_well_formed(), plan.are_steps(sequence)
  claim result.size == plan.start.size
  claim every condition, nodes in result {
    is_rising(nodes) and every node: Size {
      nodes.has(node) == node_makes(plan, sequence, node, condition)
    }
  }

  var makers = plan.start.map(holds => List.filled(if holds { 1 } else { 0 }, Size(start_node)))
  for at, index in sequence {
    makes = plan.steps[index].makes
    for done, made in makes {
      invariant every condition, nodes in makers {
        is_rising(nodes) and every node: Size {
          nodes.has(node)
            == if node <= at {
              node_makes(plan, sequence, node, condition)
            } else {
              node == at + 1 and makes[..done].has(condition)
            }
        }
      }

      makers[made].push(at + 1)
    }
  }

  makers
}

// Whose links stand when a problem is narrowed: those of whichever step last changed each need's
// fact in its sequence, or those that a solution chose.
pub type Suppliers = last_changers | chosen_in(read Solution)

// The problem that's left when only a working part of the steps is kept. Each need has the same
// supplier as before, if that's still there. So the part has to be in an order that leaves those
// links intact.
pub fn Problem.narrowed(self, plan: NumberedPlan, part: [Size], suppliers: Suppliers) -> Problem {
  proved require @is_of(plan), plan.is_carried_out_by(part), part.size <= @sequence.size
  proved require match suppliers {
    :last_changers => is_part_of(part, @sequence)
    :chosen_in(solution) => @is_solved_by(solution) and @allows(solution.order, part)
  }

  claim result.is_of(plan), result.sequence == part
  claim never panics

  var rest = Problem.new(plan, part)
  nodes = @nodes_in(rest)
  for id, need in @needs {
    invariant rest.is_of(plan), rest.sequence == part

    consumer = nodes[need.consumer] else continue
    previous = match suppliers {
      :last_changers => @earliest_supplier(need)
      :chosen_in(solution) => solution.suppliers[id]
    }

    supplier = nodes[previous] else continue
    match suppliers {
      :last_changers => {
        proof lasts_in_a_part(self, plan, part, need, previous, supplier, consumer)
      }
      :chosen_in(solution) => {
        proof link_survives(self, plan, solution, part, id, supplier, consumer)
      }
    }

    rest.standing[Need { ..need, consumer }] = supplier
  }

  rest
}

// There may be far more needs than nodes, so each node is only looked for once.
fn Problem.nodes_in(self, other: Problem) -> List<Size?> {
  proved require @sequence.all_distinct(step => step)
  claim result.size == @sequence.size + 2, @are_nodes_in(other.sequence, result)

  var nodes = List<Size?>()
  for node in 0..@goal_node() + 1 { nodes.push(@node_in(other, node)) }

  nodes
}

// The number that another problem gives to a node, or none if it doesn't have that step.
fn Problem.node_in(self, other: Problem, node: Size) -> Size? {
  proved require node <= @sequence.size + 1, @sequence.all_distinct(step => step)
  claim if result is some(found) {
    found <= other.sequence.size + 1 and @node_of(other.sequence, found) == node
  }

  if node == start_node { return start_node }
  if node == @goal_node() { return other.goal_node() }
  (try other.sequence.find(@step(node))) + 1
}

pub fn Problem.goal_node(self) -> Size { @sequence.size + 1 }

// The plan's index for a node that's neither the start nor the goal.
pub fn Problem.step(self, node: Size) -> Size { @sequence[node - 1] }

pub fn Problem.makers_of(self, need: Need) -> [Size] { @makers[need.condition] }

// The nodes that undo a need's condition. The start and the consumer may be among them, and are no
// threat.
pub fn Problem.undoers_of(self, need: Need) -> [Size] {
  proved require @needs.has(need)
  claim every node in result {
    @undoes(node, need) and node <= @sequence.size and not @makes(node, need.condition)
  }

  claim every node: Size {
    if @undoes(node, need) { result.has(node) }
  }

  claim is_rising(result)
  claim never panics

  @makers[opposite(need.condition)]
}

// Leaves out each need that has just one possible supplier and no threats.
pub fn Problem.needs_with_a_choice(self) -> List<Size> {
  claim @are_need_ids(result)
  claim never panics

  var ids = List<Size>()
  for id, need in @needs {
    invariant ids.all_distinct(done => done), every done in ids { done < id }

    is_threatened = @undoers_of(need).any(node => node != start_node and node != need.consumer)
    if is_threatened or @makers_of(need).size > 1 { ids.push(id) }
  }

  ids
}

// The solution that the sequence itself suggests. A need with no standing supplier gets the
// earliest whose work lasts until it's used, and each threat stays on the side of the link where it
// was.
pub fn Problem.first_solution(self) -> Solution {
  claim @is_solved_by(result)
  claim never panics

  suppliers = @needs.map(need => @standing.get(need) else @earliest_supplier(need))
  nodes = List.filled_by(@goal_node() + 1, node => Size(node))
  prove every node in 0..nodes.size { nodes[node] == node and position(nodes, node) == node }
  Solution { order: @least_order(suppliers, nodes, without: []), suppliers }
}

fn Problem.earliest_supplier(self, need: Need) -> Size {
  proved require @needs.has(need)
  claim @lasts(result, need)
  claim never panics

  last_undoer = @undoers_of(need).last_where(node => node < need.consumer) else start_node
  @makers_of(need).first_where(node => last_undoer <= node < need.consumer)
    else panic("a working sequence supplies every need")
}

// The least order that supplies and protects each need, apart from those in `without`. `nodes` is a
// sequence in which all the links are intact, and decides which side each threat goes on.
pub fn Problem.least_order(self, suppliers: [Size], nodes: [Size], without: [Size]) -> Order {
  proved require @is_run_by(nodes, suppliers), every id in without { id < @needs.size }
  claim @links_all_but(without, result, suppliers)
  claim never panics

  (places, skipped) = (places_in(nodes), BitSet.of(without))
  var direct = from_start_to(@goal_node())
  spec ends = direct
  for id, need in @needs {
    invariant direct.size == nodes.size
    invariant every first: Size {
      every second: Size {
        if has_edge(ends, first, second) { has_edge(direct, first, second) }
      }
    }

    invariant every first: Size {
      every second: Size {
        if has_edge(direct, first, second) { goes_forward(nodes, first, second) }
      }
    }

    invariant every first: Size {
      every second: Size {
        if has_edge(direct, first, second) and not has_edge(ends, first, second) {
          any done in 0..id {
            not without.has(done) and @serves(first, second, suppliers[done], @needs[done])
          }
        }
      }
    }

    invariant every done in 0..id {
      without.has(done) or @is_linked_by(direct, suppliers[done], @needs[done])
    }

    if not skipped.has(id) { @add_link(edit direct, suppliers[id], need, places) }
  }

  Order.of(direct, nodes)
}

fn places_in(nodes: [Size]) -> List<Int> {
  proved require lists_each_node(nodes, nodes.size)
  claim result.size == nodes.size, every node, place in result { place == position(nodes, node) }

  var places = List.filled(nodes.size, 0)
  for place, node in nodes {
    invariant every done in 0..place { places[nodes[done]] == done }

    places[node] = place
  }

  places
}

// Puts the start directly before every other node, and the goal after them.
fn from_start_to(goal: Size) -> List<BitSet> {
  proved require start_node < goal < max_size
  claim result.size == goal + 1
  claim every first: Size {
    every second: Size {
      has_edge(result, first, second)
        == (first < second <= goal and (first == start_node or second == goal))
    }
  }

  var direct = List.filled(goal + 1, BitSet.of([start_node]))
  direct[start_node].clear()
  _ = direct[goal].add_range(start_node, goal)
  direct
}

// Orders a link's two ends, and each threat on the side where `places` has it.
fn Problem.add_link(self, edit direct: [BitSet], supplier: Size, need: Need, places: [Int]) {
  proved require direct.size == places.size == @sequence.size + 2,
    @needs.has(need),
    @makes(supplier, need.condition)
  claim @is_linked_by(direct, supplier, need)
  claim @gains_only(old direct, direct, supplier, need, places)

  direct[need.consumer].add(supplier)
  undoers = @undoers_of(need)
  for at, undoer in undoers {
    invariant has_edge(direct, supplier, need.consumer),
      @gains_only(old direct, direct, supplier, need, places)
    invariant every node in undoers[..at] {
      node == need.consumer
        or has_edge(direct, node, supplier)
        or has_edge(direct, need.consumer, node)
    }

    if places[undoer] < places[supplier] {
      direct[supplier].add(undoer)
    } else if undoer != need.consumer {
      direct[undoer].add(need.consumer)
    }
  }
}
