// What a numbered plan means, and why it works if the user's plan does.

part of numbered

// Whether these are the numbers of the conditions that some facts are true and others false.
pub spec fn are_numbers_of(
  facts: [Text],
  numbers: [Size],
  present: [Text],
  absent: [Text],
) -> Bool {
  numbers.all_distinct(n => n)
    and (every n in numbers {
      n < 2 * facts.size
        and if n % 2 == 0 { present.has(facts[n / 2]) } else { absent.has(facts[n / 2]) }
    })
    and (every fact in present {
      any n in numbers { n % 2 == 0 and facts[n / 2] == fact }
    })
    and every fact in absent {
      any n in numbers { n % 2 == 1 and facts[n / 2] == fact }
    }
}

pub spec fn NumberedStep.stands_for(self, facts: [Text], step: Step) -> Bool {
  @must_keep == step.must_keep
    and are_numbers_of(facts, @needs, step.needs, step.needs_absent)
    and are_numbers_of(
      facts,
      @makes,
      step.adds,
      step.removes.filter(fact => not step.adds.has(fact)),
    )
}

proof fn numbers_outlast_new_facts(
  facts: [Text],
  more: [Text],
  numbers: [Size],
  present: [Text],
  absent: [Text],
) {
  about are_numbers_of(facts, numbers, present, absent),
    are_numbers_of(more, numbers, present, absent)
  claim if facts.is_prefix_of(more) and are_numbers_of(facts, numbers, present, absent) {
    are_numbers_of(more, numbers, present, absent)
  }
}

pub proof fn makes_what_it_sets(numbered: NumberedPlan, plan: Plan, index: Int, n: Size) {
  require numbered.stands_for(plan), 0 <= index < plan.steps.size, n < numbered.start.size
  claim numbered.steps[index].makes.has(n)
    == promises.sets(plan, index, numbered.facts[n / 2], n % 2 == 0)
}

pub proof fn works_alike(numbered: NumberedPlan, plan: Plan, recorded: [Size]) {
  require numbered.stands_for(plan),
    recorded.size == plan.steps.size,
    every at, index in recorded { index == at }
  require plan.works(range_list(0, plan.steps.size))
  claim numbered.is_carried_out_by(recorded)

  prove every count in 0..=recorded.size {
    every n in 0..numbered.start.size {
      numbered.holds(recorded, count, n)
        == (plan.holds(range_list(0, plan.steps.size), count, numbered.facts[n / 2])
          == (n % 2 == 0))
    }
  }
}
