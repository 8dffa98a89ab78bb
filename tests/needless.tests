// Steps that serve nothing are removed. Detours and repeated steps have files of their own.

import loosen { Plan, Step, explain, partial_order }
import ./kitchen { bake, buy, knead, removed }
import ./model
import ./plans { partly_needed_detour }

test "steps that the goal doesn't call for are removed" {
  expect removed([knead, bake], "dough") == [1]
  expect removed([knead, bake], "in hand") == [0, 1]
}

test "of two ways to do a job, the shorter is kept" {
  expect removed([buy, knead, bake], "bread") == [1, 2]
  expect removed([knead, bake, buy], "bread") == [0, 1]
}

test "a step that has to be kept also keeps its suppliers" {
  expect removed([knead, Step { ..bake, must_keep: true }, buy], "in hand") == [2]
}

test "a step is removed if one that was recorded later can do its job" {
  toast = Step { name: "toast", needs: ["bread"], adds: ["toast"] }
  expect removed([knead, bake, toast, Step { ..buy, must_keep: true }], "toast") == [0, 1]
}

test "a step that's only needless once others are moved may stay" {
  plan = Plan {
    steps: [
      Step { name: "bake", adds: ["bread"] },
      Step { name: "toast", needs: ["bread"], adds: ["toast"] },
      Step { name: "earn", adds: ["money"] },
      Step { ..buy, needs: ["money"], must_keep: true },
    ],
    goal: ["toast"],
  }

  loose = partial_order(plan)
  expect loose.kept.size == 4
  expect explain(plan, loose).lines().filter(line => line.contains(" before "))
    == ["#1 bake before #2 toast", "#3 earn before #4 buy bread"]
}

test "no run of the kept steps can be left out, unless one of them has to be kept" {
  set_time_limit(120s)
  for seed in 0..1_000 {
    plan = partly_needed_detour(u64(seed), 4 + seed % 13, 3 + seed % 4)
    kept = partial_order(plan, effort: 10_000).kept
    for from in 0..kept.size {
      for to in from + 1..=kept.size {
        expect kept[from..to].any(step => plan.steps[step].must_keep)
          or model.first_failure(plan, kept[..from] + kept[to..]) is not none
      }
    }
  }
}
