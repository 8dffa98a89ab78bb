// Whatever the names and facts hold, each stage, ordering, reason, refusal and step of a timetable
// takes one line.

import loosen { Condition, FailedStep, Plan, Step, explain, partial_order, timetable }
import ./expectations { refusal_of }
import ./plans { map_facts, random_plan, shuffled }

test "an explanation shows line breaks, and the link keeps the real ones" {
  fact = "built\r\nok"
  plan = Plan {
    steps: [
      Step { name: "cd app\nmake", adds: [fact] },
      Step { name: "ship", needs: [fact], adds: ["shipped"] },
    ],
    goal: ["shipped"],
  }

  loose = partial_order(plan)
  expect loose.links[0].condition.fact == fact
  expect explain(plan, loose) == """
    2 steps in 2 stages. Ordered pairs: 1 of 1 (the fewest for these steps, with one supplier for each requirement).

    Stage 1: #1 cd app\\nmake
    Stage 2: #2 ship

    #1 cd app\\nmake before #2 ship
      #1 supplies "built\\r\\nok"
    """
}

test "a refusal shows line breaks, and its name and fact keep the real ones" {
  failed = refusal_of(Plan { steps: [Step { name: "a\nb", needs: ["x\ny"] }], goal: [] })
  unmet = Condition { fact: "x\ny" }
  expect "{failed}" == `step 1 (a\nb) can't run: it needs "x\ny"`
  expect failed == :step_failed(FailedStep { index: 0, name: "a\nb", unmet })

  missed = refusal_of(Plan { steps: [], goal: ["x\ny"] })
  expect "{missed}" == `the plan misses its goal, which needs "x\ny"`
  expect missed == :goal_missed(unmet)
}

test "a timetable shows line breaks, and its name and fact keep the real ones" {
  plan = Plan {
    steps: [
      Step { name: "on", adds: ["x\r\ny"], must_keep: true },
      Step { name: "a\rb", removes: ["x\r\ny"], must_keep: true },
    ],
    goal: [],
  }

  slot = timetable(plan, partial_order(plan), 2).slots[1]
  expect "{slot}" == `1-2 worker 1: #2 a\rb (slack 0, clashes with #1 over "x\r\ny")`
  expect slot.name == "a\rb" and slot.held_up_by is some(:clashes(clash)) and clash.fact == "x\r\ny"
}

test "quotes and backslashes are printed as they are" {
  plan = Plan { steps: [Step { name: `copy "C:\new"`, adds: ["copied"] }], goal: ["copied"] }
  expect explain(plan, partial_order(plan)).lines()[2] == `Stage 1: #1 copy "C:\new"`
}

table Piece       | given: Str                     | shown: Str {
  line_feed       | "\n"                           | `\n`
  carriage_return | "\r"                           | `\r`
  backslash       | "\\"                           | "\\"
  letter          | "n"                            | "n"
  quote           | "\""                           | "\""
  others          | "\té \u{0}\u{b}\u{85}\u{2028}" | "\té \u{0}\u{b}\u{85}\u{2028}"
}

// Adds the same ending to every name and fact.
fn with_ending(plan: Plan, ending: Str) -> Plan {
  steps = plan.steps.map(step => Step { ..step, name: step.name + ending })
  map_facts(Plan { ..plan, steps }, facts => facts.map(fact => fact + ending))
}

// All the text that the package has for a plan.
fn texts_of(plan: Plan) -> List<Text> {
  loose = partial_order(plan) catch refusal { return ["{refusal}"] }
  loose.links.map(link => "{link.condition}")
    + [explain(plan, loose), "{timetable(plan, loose, 3)}"]
}

test "any name or fact stays on its line, with only its line breaks changed" (
  seed: u64,
  pieces: List<Piece>,
) {
  given = pieces.map(piece => piece.given).join("")
  shown = pieces.map(piece => piece.shown).join("")
  working = random_plan(seed, 8, 3)
  for plan in [working, shuffled(working, seed), Plan { ..working, steps: [] }] {
    expect texts_of(with_ending(plan, given))
      == texts_of(with_ending(plan, "~")).map(text => text.replace("~", shown))
  }
}
