// Finds the steps that have to do with a fact, without reading every step.

pub type FactIndex { steps: Map<Text, List<Size>> }

pub fn FactIndex.new() -> FactIndex { FactIndex { steps: Map() } }

pub fn FactIndex.add(edit self, step: Size, facts: [Text]) {
  claim every fact: Text {
    every index: Size {
      @steps_with(fact).has(index)
        == ((old self).steps_with(fact).has(index) or (index == step and facts.has(fact)))
    }
  }

  for fact in facts { @steps.get_or_insert(fact, []).push(step) }
}

pub fn FactIndex.steps_with(self, fact: Text) -> [Size] { @steps.get(fact) else [] }

pub fn FactIndex.facts(self) -> List<Text> {
  claim every fact: Text { result.has(fact) or @steps_with(fact).is_empty() }

  @steps.keys()
}
