// A plan with numbers in place of its texts. Fact n gives two conditions: 2n says that it's true,
// and 2n + 1 that it's false. So removing a fact is just making another condition hold, and the
// rest of the package treats both alike. Only this module does arithmetic on those numbers.

part proofs/numbered

import ./plan { Condition, Plan, Step }
import ./promises

// Neither list has repeats, and `makes` never has both a condition and its opposite.
pub data NumberedStep { needs: List<Size>, makes: List<Size>, must_keep: Bool }

pub data NumberedPlan {
  facts: List<Text>,
  // Whether each condition holds at the start.
  start: List<Bool>,
  steps: List<NumberedStep>,
  goal: List<Size>,
}

pub fn NumberedPlan.of(plan: Plan) -> NumberedPlan {
  claim result.stands_for(plan)
  claim never panics

  var facts = Set<Text>(), steps = List<NumberedStep>()
  for index, step in plan.steps {
    invariant steps.size == index
    invariant every at, done in steps { done.stands_for(facts.keys(), plan.steps[at]) }

    steps.push(number_step(edit facts, step))
  }

  goal = number(edit facts, plan.goal, plan.goal_absent)
  listed = facts.into_list()
  true_at_start = Set.of(plan.start)
  var start = List<Bool>()
  for at, fact in listed {
    invariant start.size == 2 * at
    invariant every n, holds in start { holds == (plan.start.has(listed[n / 2]) == (n % 2 == 0)) }

    start.extend([true_at_start.has(fact), not true_at_start.has(fact)])
  }

  NumberedPlan { facts: listed, start, steps, goal }
}

pub fn NumberedPlan.condition(self, condition: Size) -> Condition {
  Condition { fact: @facts[fact_of(condition)], is_true: condition % 2 == 0 }
}

pub fn opposite(condition: Size) -> Size {
  claim result == negation(condition)

  condition ^ 1
}

// The number of the fact that a condition and its opposite are about.
pub fn fact_of(condition: Size) -> Size { condition / 2 }

pub fn NumberedPlan.fact_count(self) -> Size { @start.size.ceil_div(2) }

// `holds` says whether each condition holds. This brings it up to date when the step has run.
pub fn NumberedStep.apply(self, edit holds: [Bool]) {
  proved require every n in @makes {
    n < holds.size and negation(n) < holds.size and not @makes.has(negation(n))
  }

  claim every n, is_met in holds {
    is_met == (@makes.has(n) or ((old holds)[n] and not @makes.has(negation(n))))
  }

  for condition in @makes {
    holds[condition] = true
    holds[opposite(condition)] = false
  }
}

fn number_step(edit facts: Set<Text>, step: Step) -> NumberedStep {
  claim (old facts).keys().is_prefix_of(facts.keys()), result.stands_for(facts.keys(), step)

  added = Set.of(step.adds)
  NumberedStep {
    needs: number(edit facts, step.needs, step.needs_absent),
    makes: number(edit facts, step.adds, step.removes.filter(fact => not added.has(fact))),
    must_keep: step.must_keep,
  }
}

// Returns the conditions that some facts are true and others false, and numbers any new facts.
fn number(edit facts: Set<Text>, present: [Text], absent: [Text]) -> List<Size> {
  claim (old facts).keys().is_prefix_of(facts.keys())
  claim are_numbers_of(facts.keys(), result, present, absent)

  facts.extend(present)
  facts.extend(absent)
  trues = present.map(fact => Size(2 * number_of(facts, fact)))
  falses = absent.map(fact => Size(2 * number_of(facts, fact) + 1))
  Set.of(trues + falses).into_list()
}

fn number_of(facts: Set<Text>, fact: Text) -> Size {
  proved require facts.has(fact)
  claim result < facts.size and facts.keys()[result] == fact
  claim never panics

  facts.position(fact) else panic("the fact has been added")
}

// The search's claims are written in these terms.

// The largest Size is no condition's number, and is left as it is.
pub spec fn negation(condition: Size) -> Size {
  if condition % 2 == 0 { min(condition + 1, Size.largest()) } else { condition - 1 }
}

pub spec fn NumberedPlan.stands_for(self, plan: Plan) -> Bool {
  @facts.all_distinct(fact => fact)
    and @start.size == 2 * @facts.size
    and (every n, holds in @start { holds == (plan.start.has(@facts[n / 2]) == (n % 2 == 0)) })
    and @steps.size == plan.steps.size
    and (every index, step in @steps { step.stands_for(@facts, plan.steps[index]) })
    and are_numbers_of(@facts, @goal, plan.goal, plan.goal_absent)
}

// All that the search needs to know of a plan's numbers.
pub spec fn NumberedPlan.is_well_formed(self) -> Bool {
  (every n, holds in @start { negation(n) < @start.size and @start[negation(n)] != holds })
    and @are_conditions(@goal)
    and every step in @steps {
      @are_conditions(step.needs)
        and @are_conditions(step.makes)
        and every n in step.makes { not step.makes.has(negation(n)) }
    }
}

// Whether each condition can be put back in the user's terms.
pub spec fn NumberedPlan.names_each_fact(self) -> Bool { @start.size == 2 * @facts.size }

pub spec fn is_condition(plan: NumberedPlan, condition: Condition, number: Size) -> Bool {
  number < 2 * plan.facts.size
    and condition.fact == plan.facts[number / 2]
    and condition.is_true == (number % 2 == 0)
}

pub spec fn NumberedPlan.are_conditions(self, numbers: [Size]) -> Bool {
  numbers.all_distinct(n => n) and every n in numbers { n < @start.size }
}

pub spec fn NumberedPlan.are_steps(self, sequence: [Size]) -> Bool {
  sequence.all_distinct(index => index) and every index in sequence { index < @steps.size }
}

// Where a step or a node first appears in a sequence.
pub spec fn position(sequence: [Size], index: Size) -> Int {
  sequence.find(index) else sequence.size
}

// Whether a condition holds once the first `count` steps of a sequence have run.
pub spec fn NumberedPlan.holds(self, sequence: [Size], count: Int, condition: Size) -> Bool {
  if count <= 0 { return @start.get(condition) else false }
  index = sequence.get(count - 1) else return false
  step = @steps.get(index) else return false
  step.makes.has(condition)
    or (@holds(sequence, count - 1, condition) and not step.makes.has(negation(condition)))
}

// Whether the step at one position of a sequence has all that it needs.
pub spec fn NumberedPlan.can_run(self, sequence: [Size], at: Int) -> Bool {
  index = sequence.get(at) else return false
  step = @steps.get(index) else return false
  every condition in step.needs { @holds(sequence, at, condition) }
}

pub spec fn NumberedPlan.works(self, sequence: [Size]) -> Bool {
  (every at in 0..sequence.size { @can_run(sequence, at) })
    and every condition in @goal { @holds(sequence, sequence.size, condition) }
}

// Whether a sequence works, repeats no step, and has each one that has to be kept.
pub spec fn NumberedPlan.is_carried_out_by(self, sequence: [Size]) -> Bool {
  @are_steps(sequence) and @works(sequence) and every index, step in @steps {
    if step.must_keep { sequence.has(index) }
  }
}
