// A recorded plan, and what it means for one to work.

// One action. It can run when all of `needs` are true and all of `needs_absent` are false.
pub data Step {
  name: Text,
  needs: List<Text> = [],
  needs_absent: List<Text> = [],
  adds: List<Text> = [],
  removes: List<Text> = [],
  // Keeps a step that matters in a way that the facts don't show, even if nothing needs it.
  must_keep: Bool = false,
  // Only a timetable reads this, and it refuses a kept step's unless it's from 1 to `max_duration`.
  duration: Int = 1,
  // Whether it takes no worker in a timetable, like boiling a kettle.
  is_unattended: Bool = false,
  // Whether a timetable puts it off for as long as it can, like draining a host for an install.
  is_just_in_time: Bool = false,
}

// The facts in `start` are true at first, and all others are false. At the end, all of `goal` have
// to be true and all of `goal_absent` false. A step is known by its index in `steps`.
pub data Plan {
  start: List<Text> = [],
  steps: List<Step>,
  goal: List<Text>,
  goal_absent: List<Text> = [],
}

// A fact, and the value that a step or the goal requires it to have.
pub data Condition { fact: Text, is_true: Bool = true }

Condition is Shown {
  fn text(self) -> Text {
    fact = on_one_line(@fact)
    if @is_true { "\"{fact}\"" } else { "not \"{fact}\"" }
  }
}

// The step at this index can't run.
pub data FailedStep { index: Size, name: Text, unmet: Condition }

// Why a plan doesn't work. `goal_missed` means that every step could run.
pub type Refusal = step_failed(FailedStep) | goal_missed(Condition)

Refusal is Shown {
  fn text(self) -> Text {
    match self {
      :step_failed(step) =>
        "step {step.index + 1} ({on_one_line(step.name)}) can't run: it needs {step.unmet}"
      :goal_missed(unmet) => "the plan misses its goal, which needs {unmet}"
    }
  }
}

// A name or a fact as it's shown to people.
pub fn on_one_line(text: Str) -> Text { text.replace("\n", `\n`).replace("\r", `\r`) }

// The same plan, with no step marked as just in time.
pub fn without_marks(plan: Plan) -> Plan {
  Plan { ..plan, steps: plan.steps.map(step => Step { ..step, is_just_in_time: false }) }
}

// Runs the steps as they were recorded, and fails at the first thing that goes wrong.
pub fn Plan.check(self) fails Refusal {
  spec recorded = range_list(0, @steps.size)

  claim succeeds == @works(recorded)
  claim if fails Refusal(refusal) { @first_fails_with(refusal) }
  claim never panics

  var facts = Set.of(@start)
  for index, step in @steps {
    invariant every fact: Text { facts.has(fact) == @holds(recorded, index, fact) }
    invariant every at in 0..index { @can_run(recorded, at) }

    if first_unmet(facts, step.needs, step.needs_absent) is some(unmet) {
      fail :step_failed(FailedStep { index, name: step.name, unmet })
    }

    step.apply(edit facts)
  }

  if first_unmet(facts, @goal, @goal_absent) is some(unmet) { fail :goal_missed(unmet) }
}

fn Step.apply(self, edit facts: Set<Text>) {
  claim every fact: Text {
    facts.has(fact) == (@adds.has(fact) or ((old facts).has(fact) and not @removes.has(fact)))
  }

  for fact in @removes { facts.swap_remove(fact) }
  facts.extend(@adds)
}

fn first_unmet(facts: Set<Text>, present: [Text], absent: [Text]) -> Condition? {
  if present.first_where(fact => not facts.has(fact)) is some(fact) { return Condition { fact } }
  Condition { fact: try absent.first_where(fact => facts.has(fact)), is_true: false }
}

// The package's claims are written in these terms. A sequence is a list of indexes of steps.

// Whether a fact is true once the first `count` steps of a sequence have run.
pub spec fn Plan.holds(self, sequence: [Int], count: Int, fact: Text) -> Bool {
  if count <= 0 { return @start.has(fact) }
  index = sequence.get(count - 1) else return false
  step = @steps.get(index) else return false
  step.adds.has(fact) or (@holds(sequence, count - 1, fact) and not step.removes.has(fact))
}

// Whether the step at one position of a sequence has all that it needs.
pub spec fn Plan.can_run(self, sequence: [Int], at: Int) -> Bool {
  index = sequence.get(at) else return false
  step = @steps.get(index) else return false
  (every fact in step.needs { @holds(sequence, at, fact) })
    and every fact in step.needs_absent { not @holds(sequence, at, fact) }
}

// Whether every step of a sequence can run in its turn, and the goal is met at the end.
pub spec fn Plan.works(self, sequence: [Int]) -> Bool {
  (every at in 0..sequence.size { @can_run(sequence, at) })
    and (every fact in @goal { @holds(sequence, sequence.size, fact) })
    and every fact in @goal_absent { not @holds(sequence, sequence.size, fact) }
}

// Whether a refusal names the first requirement that isn't met, with no failure before it.
pub spec fn Plan.first_fails_with(self, refusal: Refusal) -> Bool {
  match refusal {
    :step_failed(failed) => @steps.get(failed.index) is some(step)
      and step.name == failed.name
      and failed.unmet.is_among(step.needs, step.needs_absent)
      and @gets_stuck(failed.index, failed.unmet)
      and @meets_those_before(failed.index, failed.unmet, step.needs, step.needs_absent)
    :goal_missed(unmet) => unmet.is_among(@goal, @goal_absent)
      and @gets_stuck(@steps.size, unmet)
      and @meets_those_before(@steps.size, unmet, @goal, @goal_absent)
  }
}

// Whether the first `count` recorded steps all run, and leave a condition unmet.
pub spec fn Plan.gets_stuck(self, count: Int, unmet: Condition) -> Bool {
  recorded = range_list(0, @steps.size)
  (every at in 0..count { @can_run(recorded, at) })
    and @holds(recorded, count, unmet.fact) != unmet.is_true
}

// Whether the first `count` recorded steps meet each requirement that's listed before `unmet`.
pub spec fn Plan.meets_those_before(
  self,
  count: Int,
  unmet: Condition,
  present: [Text],
  absent: [Text],
) -> Bool {
  recorded = range_list(0, @steps.size)
  if unmet.is_true {
    every fact in present[..present.find(unmet.fact) else 0] { @holds(recorded, count, fact) }
  } else {
    (every fact in present { @holds(recorded, count, fact) })
      and every fact in absent[..absent.find(unmet.fact) else 0] {
        not @holds(recorded, count, fact)
      }
  }
}

pub spec fn Condition.is_among(self, present: [Text], absent: [Text]) -> Bool {
  if @is_true { present.has(@fact) } else { absent.has(@fact) }
}
