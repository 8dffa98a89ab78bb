// A step's facts as sets. A step may list very many, so searching its lists for each would be slow.

import ./plan { Plan }

pub data FactSets { needs: Set<Text>, adds: Set<Text>, removes: Set<Text> }

// There's one for each step.
pub fn of(plan: Plan) -> List<FactSets> {
  claim are_of(plan, result)

  plan.steps.map(step => FactSets {
    needs: Set.of(step.needs),
    adds: Set.of(step.adds),
    removes: Set.of(step.removes),
  })
}

pub spec fn are_of(plan: Plan, sets: [FactSets]) -> Bool {
  sets.size == plan.steps.size and every index, step in plan.steps {
    every fact: Text {
      sets[index].needs.has(fact) == step.needs.has(fact)
        and sets[index].adds.has(fact) == step.adds.has(fact)
        and sets[index].removes.has(fact) == step.removes.has(fact)
    }
  }
}
