// A plan with numbers in place of its texts. Fact n gives two conditions: 2n says that it's true,
// and 2n + 1 that it's false. So removing a fact is just making another condition hold, and the
// rest of the package treats both alike.

import ./plan { Condition, Plan }

// Neither list has repeats, and `makes` never has both a condition and its opposite.
pub data NumberedStep { needs: List<Size>, makes: List<Size>, must_keep: Bool }

pub data NumberedPlan {
  facts: List<Text>,
  // Whether each condition holds at the start.
  start: List<Bool>,
  steps: List<NumberedStep>,
  goal: List<Size>,
}

pub fn NumberedPlan.of(plan: Plan) -> NumberedPlan {
  var facts = Set<Text>()
  steps = plan.steps.map(step => NumberedStep {
    needs: number(edit facts, step.needs, step.needs_absent),
    makes: number(edit facts, step.adds, step.removes.filter(fact => not step.adds.has(fact))),
    must_keep: step.must_keep,
  })

  goal = number(edit facts, plan.goal, plan.goal_absent)
  true_at_start = Set.of(plan.start)
  var start = List<Bool>()
  for fact in facts {
    start.extend([true_at_start.has(fact), not true_at_start.has(fact)])
  }

  NumberedPlan { facts: facts.into_list(), start, steps, goal }
}

pub fn NumberedPlan.condition(self, condition: Size) -> Condition {
  Condition { fact: @facts[condition / 2], is_true: condition % 2 == 0 }
}

pub fn opposite(condition: Size) -> Size { condition ^ 1 }

// Returns the conditions that some facts are true and others false, and numbers any new facts.
fn number(edit facts: Set<Text>, present: [Text], absent: [Text]) -> List<Size> {
  var conditions = Set<Size>()
  for fact in present { conditions.add(2 * number_of(edit facts, fact)) }
  for fact in absent { conditions.add(2 * number_of(edit facts, fact) + 1) }
  conditions.into_list()
}

fn number_of(edit facts: Set<Text>, fact: Str) -> Size {
  if facts.position(fact) is some(known) { return known }
  facts.add(fact)
  facts.size - 1
}
