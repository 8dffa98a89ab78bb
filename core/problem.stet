// The choices that loosening has to make: a supplier for each need, and a side of that link for
// each step that would undo it.
//
// Steps are nodes here, numbered along a working sequence. The first node is the start, which makes
// the starting conditions, and the last is the goal, which has needs as a step does.

import bitset { BitSet }
import ./numbered { NumberedPlan, opposite }
import ./order { Order }

pub const start_node = 0

pub data Need { consumer: Size, condition: Size }

pub type Problem {
  // The plan's index for each node between the start and the goal.
  pub readonly sequence: List<Size>,
  // These are in the order of their consumers.
  pub readonly needs: List<Need>,
  // For each condition, the nodes that make it hold, in rising order.
  makers: List<List<Size>>,
  // The suppliers that were chosen before some steps were removed, and that are still there.
  standing: Map<Need, Size> = Map(),
}

// A supplier for each need, and an order that protects all of those links.
pub data Solution { suppliers: List<Size>, order: Order }

// `sequence` has to be a working sequence of the plan's steps.
pub fn Problem.new(plan: NumberedPlan, sequence: [Size]) -> Problem {
  var needs = List<Need>(), makers = List.filled(plan.start.size, List<Size>())
  for condition, holds in plan.start {
    if holds { makers[condition].push(start_node) }
  }

  for at, index in sequence {
    for condition in plan.steps[index].needs { needs.push(Need { consumer: at + 1, condition }) }
    for condition in plan.steps[index].makes { makers[condition].push(at + 1) }
  }

  for condition in plan.goal { needs.push(Need { consumer: sequence.size + 1, condition }) }

  Problem { sequence, needs, makers }
}

// The problem that's left when some steps are removed from a solution. `shorter` has to be a
// working part of a sequence that the solution allows, so that each link that has both its ends is
// intact.
pub fn Problem.narrowed(self, plan: NumberedPlan, solution: Solution, shorter: [Size]) -> Problem {
  var rest = Problem.new(plan, shorter)
  for id, need in @needs {
    consumer = @node_in(rest, need.consumer) else continue
    supplier = @node_in(rest, solution.suppliers[id]) else continue
    rest.standing[Need { ..need, consumer }] = supplier
  }

  rest
}

// The number that another problem gives to a node, or none if it doesn't have that step.
fn Problem.node_in(self, other: Problem, node: Size) -> Size? {
  if node == start_node { return start_node }
  if node == @goal_node() { return other.goal_node() }
  (try other.sequence.find(@step(node))) + 1
}

pub fn Problem.goal_node(self) -> Size { @sequence.size + 1 }

// The plan's index for a node that's neither the start nor the goal.
pub fn Problem.step(self, node: Size) -> Size { @sequence[node - 1] }

pub fn Problem.makers_of(self, need: Need) -> [Size] { @makers[need.condition] }

// The nodes that undo a need's condition. The start and the consumer may be among them, and are no
// threat.
pub fn Problem.undoers_of(self, need: Need) -> [Size] { @makers[opposite(need.condition)] }

// Leaves out each need that has just one possible supplier and no threats.
pub fn Problem.needs_with_a_choice(self) -> List<Size> {
  var ids = List<Size>()
  for id, need in @needs {
    is_threatened = @undoers_of(need).any(node => node != start_node and node != need.consumer)
    if is_threatened or @makers_of(need).size > 1 { ids.push(id) }
  }

  ids
}

// The solution that the sequence itself suggests. A need with no standing supplier gets the
// earliest whose work lasts until it's used, and each threat stays on the side of the link where it
// was.
pub fn Problem.first_solution(self) -> Solution {
  suppliers = @needs.map(need => @standing.get(need) else @earliest_supplier(need))
  nodes = List.filled_by(@goal_node() + 1, node => Size(node))
  Solution { order: @least_order(suppliers, nodes, without: BitSet.new()), suppliers }
}

fn Problem.earliest_supplier(self, need: Need) -> Size {
  last_undoer = @undoers_of(need).last_where(node => node < need.consumer) else start_node
  @makers_of(need).first_where(node => last_undoer <= node < need.consumer)
    else panic("a working sequence supplies every need")
}

// The least order that supplies and protects each need, apart from those in `without`. `nodes` is a
// sequence in which all the links are intact, and decides which side each threat goes on.
pub fn Problem.least_order(self, suppliers: [Size], nodes: [Size], without: BitSet) -> Order {
  var places = List.filled(nodes.size, 0), direct = List.filled(nodes.size, BitSet.new())
  for place, node in nodes {
    places[node] = place
    if node != start_node { direct[node].add(start_node) }
  }

  _ = direct[@goal_node()].add_range(start_node, @goal_node())
  for id, need in @needs {
    if without.has(id) { continue }
    supplier = suppliers[id]
    direct[need.consumer].add(supplier)
    for undoer in @undoers_of(need) {
      if places[undoer] < places[supplier] {
        direct[supplier].add(undoer)
      } else if undoer != need.consumer {
        direct[undoer].add(need.consumer)
      }
    }
  }

  Order.of(direct, nodes)
}
