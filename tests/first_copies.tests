// Of a step that's recorded several times, the first copy that will do is kept.

import loosen { Plan, Step, default_effort, partial_order }
import ./kitchen { bake, buy, knead, removed }

test "of a repeated step, the first is kept" { expect removed([buy, buy, buy], "bread") == [1, 2] }

test "the first copy is kept when the step that undid it is removed" {
  eat = Step { name: "eat", removes: ["dough", "bread"] }
  expect removed([buy, eat, buy], "bread") == [1, 2]
  expect removed([knead, bake, eat, knead, bake], "bread") == [2, 3, 4]
}

test "the first copy is kept beside a job that's best done the later way" {
  slice = Step { name: "slice", needs: ["bread", "knife"], adds: ["slices"] }
  fetch = Step { name: "fetch knife", adds: ["knife"] }
  expect removed([knead, bake, buy, fetch, fetch, slice], "slices") == [0, 1, 4]
}

test "a later copy is kept if the first won't do" {
  eat = Step { name: "eat", removes: ["bread"], must_keep: true }
  expect removed([buy, eat, buy, buy], "bread") == [0, 3]
}

test "the first copy is kept even if it changed nothing as recorded" {
  plan = Plan {
    steps: [
      Step { name: "mill", adds: ["flour"] },
      Step { name: "bake", needs: ["flour"], adds: ["bread"] },
      Step { name: "buy", adds: ["bread"] },
      Step { name: "eat", removes: ["bread"], adds: ["full"] },
      Step { name: "buy", adds: ["bread"] },
    ],
    goal: ["bread"],
  }

  expect partial_order(plan, effort: each(0, default_effort)).kept == [2]
}

test "the first copy is kept, whatever order the copies list their facts in" {
  plan = Plan {
    steps: [
      Step { name: "buy", adds: ["bread", "milk"] },
      Step {
        name: "eat",
        removes: ["bread"],
        adds: if each(false, true) { ["crumbs"] } else { [] },
      },
      Step { name: "buy", adds: ["milk", "bread"] },
    ],
    goal: ["bread"],
  }

  expect partial_order(plan, effort: each(0, default_effort)).kept == [0]
}
