// The last check of a loosened plan. It works from the user's own plan and shares no code with the
// search, so that a mistake in the search can't become a wrong answer. It's also how a timetable
// checks the result that it's given.

import bitset { BitSet }
import ./chains { Chains, Unordered }
import ./fact_index { FactIndex }
import ./fact_sets { FactSets }
import ./loose_plan { Consumer, Link, LoosePlan, Ordering, Reason, place }
import ./plan { Condition, Plan }
import ./promises

// Says which promise an answer breaks, if any.
pub fn first_fault(plan: Plan, loose: LoosePlan) -> Text? {
  claim (result is none) == promises.are_kept(plan, loose)
  claim never panics

  if not lists_each_step_once(plan, loose) { return "a step was lost or listed twice" }
  if not keeps_what_serves(plan, loose) { return "the wrong steps were kept" }
  chains = Chains.of(loose, plan.steps.size) else return "an ordering is out of place"
  if not has_no_spare_ordering(loose, chains) { return "an ordering follows from the others" }
  if not counts_its_pairs(loose, chains) { return "the ordered pairs were miscounted" }
  if not has_one_link_each(plan, loose) { return "the links don't match the requirements" }
  sets = fact_sets.of(plan)
  if not has_safe_links(plan, sets, loose, chains) { return "a link isn't safe" }
  if not has_true_reasons(plan, sets, loose) { return "an ordering lacks a true reason" }
  if not has_earliest_stages(plan, loose) { return "a step is in the wrong stage" }
  none
}

fn lists_each_step_once(plan: Plan, loose: LoosePlan) -> Bool {
  claim result == promises.lists_each_step_once(plan, loose)

  kept = step_set(plan, loose.kept) else return false
  removed = step_set(plan, loose.removed) else return false
  (every index in 0..plan.steps.size { kept.has(index) != removed.has(index) })
    and every at in 1..loose.removed.size { loose.removed[at - 1] < loose.removed[at] }
}

// Returns none if a step is repeated, or doesn't exist.
fn step_set(plan: Plan, steps: [Int]) -> BitSet? {
  claim (result is not none)
    == (steps.all_distinct(index => index)
      and every index in steps { 0 <= index < plan.steps.size })
  claim if result is some(set) {
    every index: Int { set.has(index) == steps.has(index) }
  }

  var seen = BitSet.new()
  for at, step in steps {
    invariant every index: Int { seen.has(index) == steps[..at].has(index) }
    invariant steps[..at].all_distinct(index => index)

    if not (0 <= step < plan.steps.size and seen.add(step)) { return none }
  }

  seen
}

fn keeps_what_serves(plan: Plan, loose: LoosePlan) -> Bool {
  claim result == promises.keeps_what_serves(plan, loose)

  (kept, suppliers) = (Set.of(loose.kept), Set.of(loose.links.map(link => link.supplier)))
  every index, step in plan.steps {
    kept.has(index) == (step.must_keep or suppliers.has(:step(index)))
  }
}

fn has_no_spare_ordering(loose: LoosePlan, chains: Chains) -> Bool {
  proved require chains.are_of(loose), promises.has_listed_orderings(loose)
  proved require every step in loose.kept { 0 <= step <= Size.largest() }
  claim result == promises.has_no_spare_ordering(loose)

  // The orderings that lead to one step are listed together, starting here.
  var first: Size = 0, awaited = Unordered.new()
  for at, ordering in loose.orderings {
    invariant every past in 0..first {
      first < at
        and place(loose.kept, loose.orderings[past].after)
          < place(loose.kept, loose.orderings[at - 1].after)
    }

    invariant every past in first..at {
      loose.orderings[past].after == loose.orderings[first].after
    }

    invariant every later in 0..at {
      every past in 0..later {
        loose.orderings[past].after != loose.orderings[later].after
          or chains.are_apart(loose.orderings[past].before, loose.orderings[later].before)
      }
    }

    invariant awaited.goes_by(chains),
      every step: Int {
        awaited.has(step) == any past in first..at { loose.orderings[past].before == step }
      }

    if ordering.after != loose.orderings[first].after {
      first = at
      awaited = Unordered.new()
    }

    if not awaited.add(ordering.before, chains) { return false }
  }

  true
}

fn counts_its_pairs(loose: LoosePlan, chains: Chains) -> Bool {
  proved require chains.are_of(loose)
  claim result == (loose.ordered_pairs == promises.ordered_pairs(loose))

  var pairs = i128(0)
  for at, step in loose.kept {
    invariant pairs
      == loose.kept[..at].sum(to => loose.kept.count(from => promises.leads(loose, from, to)))

    pairs += loose.kept.count(from => chains.lead(from, step))
  }

  pairs == loose.ordered_pairs
}

fn has_one_link_each(plan: Plan, loose: LoosePlan) -> Bool {
  proved require promises.lists_each_step_once(plan, loose)
  claim result == promises.has_one_link_each(plan, loose)

  linked = linked_requirements(loose.links) else return false
  linked == requirements(plan, loose)
}

type Requirement = (Consumer, Condition)

// Returns none if a requirement has two links.
fn linked_requirements(links: [Link]) -> Set<Requirement>? {
  claim (result is not none) == links.all_distinct(link => (link.consumer, link.condition))
  claim if result is some(found) {
    every consumer: Consumer {
      every condition: Condition {
        found.has((consumer, condition))
          == any link in links { link.consumer == consumer and link.condition == condition }
      }
    }
  }

  var linked = Set<Requirement>()
  for at, link in links {
    invariant links[..at].all_distinct(done => (done.consumer, done.condition))
    invariant every key: Requirement {
      linked.has(key) == any done in links[..at] { (done.consumer, done.condition) == key }
    }

    if not linked.add((link.consumer, link.condition)) { return none }
  }

  linked
}

fn requirements(plan: Plan, loose: LoosePlan) -> Set<Requirement> {
  proved require promises.lists_each_step_once(plan, loose)
  claim every consumer: Consumer {
    every condition: Condition {
      result.has((consumer, condition)) == promises.requires(plan, loose, consumer, condition)
    }
  }

  var found = Set<Requirement>()
  add_requirements(edit found, :goal, plan.goal, plan.goal_absent)
  for at, index in loose.kept {
    invariant every key: Requirement {
      found.has(key)
        == (promises.requires(plan, loose, key.0, key.1)
          and not (key.0 is :step(step) and not loose.kept[..at].has(step)))
    }

    add_requirements(
      edit found,
      :step(index),
      plan.steps[index].needs,
      plan.steps[index].needs_absent,
    )
  }

  found
}

fn add_requirements(
  edit found: Set<Requirement>,
  consumer: Consumer,
  present: [Text],
  absent: [Text],
) {
  claim every key: Requirement {
    found.has(key)
      == ((old found).has(key) or (key.0 == consumer and key.1.is_among(present, absent)))
  }

  for fact in present { found.add((consumer, Condition { fact })) }
  for fact in absent { found.add((consumer, Condition { fact, is_true: false })) }
}

fn has_safe_links(plan: Plan, sets: [FactSets], loose: LoosePlan, chains: Chains) -> Bool {
  proved require fact_sets.are_of(plan, sets)
  proved require chains.are_of(loose), every index in loose.kept { 0 <= index < plan.steps.size }
  claim result == every link in loose.links { promises.is_protected(plan, loose, link) }

  (start, kept) = (Set.of(plan.start), Set.of(loose.kept))
  (adders, removers) = (setters(plan, loose.kept, true), setters(plan, loose.kept, false))
  for link in loose.links {
    Condition { fact, is_true } = link.condition
    is_supplied = match link.supplier {
      :start => start.has(fact) == is_true
      :step(index) => kept.has(index) and supplies_in_time(sets, chains, index, link)
    }

    undoers = if is_true { removers.steps_with(fact) } else { adders.steps_with(fact) }
    if not (is_supplied and undoers.all(index => is_outside(chains, link, index))) { return false }
  }

  true
}

// For each fact, the steps that leave it with this value.
fn setters(plan: Plan, steps: [Int], is_true: Bool) -> FactIndex {
  proved require every index in steps { 0 <= index < plan.steps.size }
  claim every fact: Text {
    every index: Size {
      result.steps_with(fact).has(index)
        == (steps.has(index) and promises.sets(plan, index, fact, is_true))
    }
  }

  var found = FactIndex.new()
  for index in steps {
    step = plan.steps[index]
    if is_true {
      found.add(index, step.adds)
    } else {
      added = Set.of(step.adds)
      found.add(index, step.removes.filter(fact => not added.has(fact)))
    }
  }

  found
}

fn supplies_in_time(sets: [FactSets], chains: Chains, index: Int, link: Link) -> Bool {
  if link.consumer is :step(consumer) and not chains.lead(index, consumer) { return false }
  effect(sets, index, link.condition.fact) == some(link.condition.is_true)
}

fn is_outside(chains: Chains, link: Link, index: Int) -> Bool {
  (link.supplier is :step(supplier) and chains.lead(index, supplier))
    or (link.consumer is :step(consumer) and (index == consumer or chains.lead(consumer, index)))
}

fn has_true_reasons(plan: Plan, sets: [FactSets], loose: LoosePlan) -> Bool {
  proved require fact_sets.are_of(plan, sets)
  claim result == promises.has_true_reasons(plan, loose)

  links = Set.of(loose.links)
  loose.orderings.all(ordering => {
    not ordering.reasons.is_empty()
      and ordering.reasons.all(
        reason => links.has(reason.link()) and is_true_reason(sets, ordering, reason)
      )
  })
}

fn is_true_reason(sets: [FactSets], ordering: Ordering, reason: Reason) -> Bool {
  match reason {
    :supplies(link) =>
      link.supplier == :step(ordering.before) and link.consumer == :step(ordering.after)
    :protects(link) => (link.supplier == :step(ordering.after)
        and undoes(sets, ordering.before, link.condition))
      or (link.consumer == :step(ordering.before) and undoes(sets, ordering.after, link.condition))
  }
}

// The value that a step gives a fact, or none if it leaves the fact alone.
fn effect(sets: [FactSets], index: Int, fact: Text) -> Bool? {
  step = try sets.get(index)
  if step.adds.has(fact) { true } else if step.removes.has(fact) { false } else { none }
}

fn undoes(sets: [FactSets], index: Int, condition: Condition) -> Bool {
  effect(sets, index, condition.fact) == some(not condition.is_true)
}

fn has_earliest_stages(plan: Plan, loose: LoosePlan) -> Bool {
  proved require promises.lists_each_step_once(plan, loose), promises.has_listed_orderings(loose)
  claim result == promises.has_earliest_stages(loose)

  if loose.stages.flat_map(stage => stage) != loose.kept { return false }
  numbers = stage_numbers(loose, plan.steps.size)
  tight = loose.orderings.filter_map(ordering => {
    if numbers[ordering.before] == numbers[ordering.after] - 1 {
      some(ordering.after)
    } else {
      none
    }
  })

  held_back = Set.of(tight)
  loose.stages.all(stage => not stage.is_empty())
    and loose.orderings.all(ordering => numbers[ordering.before] < numbers[ordering.after])
    and loose.kept.all(step => numbers[step] == 0 or held_back.has(step))
}

fn stage_numbers(loose: LoosePlan, step_count: Size) -> List<Size> {
  proved require every stage in loose.stages {
    every step in stage { 0 <= step < step_count }
  }

  claim result.size == step_count
  claim every step, number in result { number == promises.stage_of(loose, step) }

  var numbers = List.filled(step_count, Size(loose.stages.size))
  for number, stage in reverse loose.stages {
    invariant every step, found in numbers {
      promises.stage_of(loose, step) < number or found == promises.stage_of(loose, step)
    }

    for step in stage { numbers[step] = number }
  }

  numbers
}
