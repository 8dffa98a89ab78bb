// Someone opened a café alone, and wrote down the twenty things that they did. This finds how a
// team could share the work.

import loosen { Plan, Step }

const opening = Plan {
  start: ["alarm set", "chairs stacked"],
  steps: [
    Step { name: "unlock", adds: ["inside"] },
    Step { name: "disarm alarm", needs: ["inside"], removes: ["alarm set"] },
    Step { name: "turn on power", needs_absent: ["alarm set"], adds: ["power"] },
    Step {
      name: "set out chairs",
      needs: ["inside", "chairs stacked"],
      removes: ["chairs stacked"],
    },
    Step { name: "restack chairs", needs_absent: ["chairs stacked"], adds: ["chairs stacked"] },
    Step { name: "heat oven", needs: ["power"], adds: ["hot oven"] },
    Step { name: "fetch delivery", adds: ["dough", "beans"] },
    Step {
      name: "shape buns",
      needs: ["inside", "dough"],
      adds: ["raw buns"],
      removes: ["clean floor"],
    },
    Step { name: "bake", needs: ["hot oven", "raw buns"], adds: ["buns"] },
    Step { name: "flush boiler", needs: ["power"], adds: ["fresh boiler"] },
    Step { name: "heat espresso machine", needs: ["fresh boiler"], adds: ["steam", "hot water"] },
    Step { name: "mop", needs: ["hot water", "chairs stacked"], adds: ["clean floor"] },
    Step {
      name: "set out chairs",
      needs: ["inside", "chairs stacked"],
      removes: ["chairs stacked"],
    },
    Step { name: "grind", needs: ["power", "beans"], adds: ["grounds"] },
    Step { name: "test espresso", needs: ["steam", "grounds"], adds: ["coffee"] },
    Step { name: "heat tea urn", needs: ["power"], adds: ["tea", "hot water"] },
    Step { name: "turn on radio", needs: ["power"], adds: ["music"] },
    Step { name: "log fridge temperature", needs: ["inside"], must_keep: true },
    Step { name: "turn off oven", removes: ["hot oven"] },
    Step {
      name: "flip sign",
      needs: ["buns", "coffee", "tea", "clean floor"],
      needs_absent: ["chairs stacked"],
      adds: ["open"],
    },
  ],
  goal: ["open"],
  goal_absent: ["hot oven"],
}

fn report(plan: Plan) -> Text {
  loose = loosen.partial_order(plan) catch refusal { return "Refused: {refusal}" }
  loosen.explain(plan, loose)
}

fn main() {
  Console.print(report(opening))
  Console.print("\nAnd if nobody fetches the delivery?")
  steps = opening.steps.filter(step => step.name != "fetch delivery")
  Console.print(report(Plan { ..opening, steps }))
}
