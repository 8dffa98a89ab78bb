// Slow and obvious versions of the spec's terms, which use only the package's types.

import loosen { Condition, Link, LoosePlan, Plan, Step }

pub fn conditions(present: [Text], absent: [Text]) -> List<Condition> {
  present.map(fact => Condition { fact }) + absent.map(fact => Condition { fact, is_true: false })
}

pub fn requirements(step: Step) -> List<Condition> { conditions(step.needs, step.needs_absent) }

pub fn facts_after(facts: [Text], step: Step) -> List<Text> {
  facts.filter(fact => not step.removes.has(fact)) + step.adds
}

// The sequence that was recorded, which is the index of each step in turn.
pub fn recording(plan: Plan) -> List<Int> { List.filled_by(plan.steps.size, index => Int(index)) }

// The facts that are true once some steps have taken effect, whether or not they could run.
pub fn replay(plan: Plan, sequence: [Int]) -> List<Text> {
  var facts = copy plan.start
  for index in sequence { facts = facts_after(facts, plan.steps[index]) }
  facts
}

pub fn meets(facts: [Text], wanted: [Condition]) -> Bool {
  wanted.all(condition => facts.has(condition.fact) == condition.is_true)
}

pub fn undoes(step: Step, condition: Condition) -> Bool {
  facts: List<Text> = if condition.is_true { [condition.fact] } else { [] }
  not meets(facts_after(facts, step), [condition])
}

// The place of the first step that can't run, or the sequence's size if it only misses the goal.
pub fn first_failure(plan: Plan, sequence: [Int]) -> Int? {
  var facts = copy plan.start
  for at, index in sequence {
    if not meets(facts, requirements(plan.steps[index])) { return at }
    facts = facts_after(facts, plan.steps[index])
  }

  if meets(facts, conditions(plan.goal, plan.goal_absent)) { none } else { sequence.size }
}

// Every sequence of the kept steps that begins with `done` and follows the orderings.
pub fn sequences(loose: LoosePlan, done: List<Int> = []) -> List<List<Int>> {
  if done.size == loose.kept.size { return [done] }
  ready_steps(loose, done).flat_map(step => sequences(loose, done + [step]))
}

pub fn ready_steps(loose: LoosePlan, done: [Int]) -> List<Int> {
  loose.kept.filter(step => {
    not done.has(step)
      and loose.orderings.all(ordering => ordering.after != step or done.has(ordering.before))
  })
}

// The pairs of steps that are in the same order in all of the sequences.
pub fn fixed_pairs(all: [List<Int>]) -> List<(Int, Int)> {
  var pairs = List<(Int, Int)>()
  for at, second in all[0] {
    for first in all[0][..at] {
      if all.all(
        sequence => sequence.first_where(step => step == first or step == second) == first
      ) {
        pairs.push((first, second))
      }
    }
  }

  pairs
}

// The steps that a chain of orderings puts before this one. Unlike `fixed_pairs`, this is quick
// enough for a large plan.
pub fn steps_before(loose: LoosePlan, step: Int) -> Set<Int> {
  var found = Set<Int>(), to_visit: List<Int> = [step]
  while to_visit.pop() is some(next) {
    for first in awaited(loose, next) {
      if found.add(first) { to_visit.push(first) }
    }
  }

  found
}

// The steps that a single ordering puts before this one.
pub fn awaited(loose: LoosePlan, step: Int) -> List<Int> {
  loose.orderings.filter_map(ordering => if ordering.after == step {
    some(ordering.before)
  } else {
    none
  })
}

// The fewest ordered pairs that any suppliers and protections could give these steps. Each partial
// order has a working sequence, so this tries every supplier within every working sequence.
pub fn fewest_pairs(plan: Plan, steps: [Int]) -> Int? {
  permutations(steps)
    .filter(sequence => first_failure(plan, sequence) is none)
    .flat_map(sequence => linkings(plan, sequence).map(edges => implied_pairs(edges, steps.size)))
    .min()
}

// The link whose supplier is the step that last changed the fact in the recording, or the start.
pub fn as_recorded(plan: Plan, link: Link) -> Link {
  var recorded = Link { ..link, supplier: :start }, facts = copy plan.start
  for index, step in plan.steps {
    if link.consumer == :step(index) { break }
    if not meets(facts, [link.condition]) { recorded.supplier = :step(index) }
    facts = facts_after(facts, step)
  }

  recorded
}

// The pairs that such links order, when each threat stays on the side where it was recorded.
pub fn recorded_pairs(plan: Plan, kept: [Int], links: [Link]) -> Int {
  var edges: Edges = []
  for link in links {
    supplier = if link.supplier is :step(index) { index } else { -1 }
    consumer = if link.consumer is :step(index) { index } else { plan.steps.size }
    undoers = kept.filter(at => at != consumer and undoes(plan.steps[at], link.condition))
    edges += undoers.map(at => if at < supplier { (at, supplier) } else { (consumer, at) })
    edges.push((supplier, consumer))
  }

  implied_pairs(edges, plan.steps.size)
}

fn permutations(items: [Int]) -> List<List<Int>> {
  if items.is_empty() { return [[]] }
  items.flat_map(
    last => permutations(items.filter(item => item != last)).map(rest => rest + [last])
  )
}

// Orderings between places in a sequence, where the start is at -1 and the goal is at its size.
type Edges = List<(Int, Int)>

// Every way to link and protect all the requirements of a sequence.
fn linkings(plan: Plan, sequence: [Int]) -> List<Edges> {
  steps = sequence.map(index => plan.steps[index])
  var ways: List<Edges> = [[]]
  for at in 0..=steps.size {
    wanted = if at < steps.size {
      requirements(steps[at])
    } else {
      conditions(plan.goal, plan.goal_absent)
    }

    for condition in Set.of(wanted) {
      ways =
        links_to(plan.start, steps, at, condition).flat_map(link => ways.map(way => way + link))
    }
  }

  ways
}

fn links_to(start: [Text], steps: [Step], consumer: Int, condition: Condition) -> List<Edges> {
  opposite = Condition { ..condition, is_true: not condition.is_true }
  undoers = List
    .filled_by(steps.size, at => at)
    .filter(at => at != consumer and undoes(steps[at], condition))
  var links = List<Edges>()
  for supplier in -1..consumer {
    supplies = if supplier < 0 {
      meets(start, [condition])
    } else {
      undoes(steps[supplier], opposite)
    }

    if not supplies or undoers.any(at => supplier < at < consumer) { continue }
    protections = undoers.map(at => if at < supplier { (at, supplier) } else { (consumer, at) })
    links.push(protections + [(supplier, consumer)])
  }

  links
}

fn implied_pairs(edges: Edges, size: Size) -> Int {
  var earlier = List<Set<Int>>()
  for at in 0..size {
    var found = Set<Int>()
    for (first, second) in edges {
      if second == at and first >= 0 { found.extend(earlier[first].keys() + [first]) }
    }

    earlier.push(found)
  }

  earlier.sum(found => found.size)
}
