import loosen { Plan, Step, default_effort, explain, partial_order }
import ./model
import ./plans { interleaved, partly_needed_detour, random_detour, random_plan }

fn removed(steps: List<Step>, goal: Str) -> List<Int> {
  partial_order(Plan { start: ["in hand"], steps, goal: [goal] }).removed
}

const buy = Step { name: "buy bread", adds: ["bread"] }
const knead = Step { name: "knead", adds: ["dough"] }
const bake = Step { name: "bake", needs: ["dough"], adds: ["bread"] }

test "steps that the goal doesn't call for are removed" {
  expect removed([knead, bake], "dough") == [1]
  expect removed([knead, bake], "in hand") == [0, 1]
}

test "of a repeated step, the first is kept" { expect removed([buy, buy, buy], "bread") == [1, 2] }

test "the first copy is kept when the step that undid it is removed" {
  eat = Step { name: "eat", removes: ["dough", "bread"] }
  expect removed([buy, eat, buy], "bread") == [1, 2]
  expect removed([knead, bake, eat, knead, bake], "bread") == [2, 3, 4]
}

test "the first copy is kept beside a job that's best done the later way" {
  slice = Step { name: "slice", needs: ["bread", "knife"], adds: ["slices"] }
  fetch = Step { name: "fetch knife", adds: ["knife"] }
  expect removed([knead, bake, buy, fetch, fetch, slice], "slices") == [0, 1, 4]
}

test "a later copy is kept if the first won't do" {
  eat = Step { name: "eat", removes: ["bread"], must_keep: true }
  expect removed([buy, eat, buy, buy], "bread") == [0, 3]
}

test "the first copy is kept even if it changed nothing as recorded" {
  plan = Plan {
    steps: [
      Step { name: "mill", adds: ["flour"] },
      Step { name: "bake", needs: ["flour"], adds: ["bread"] },
      Step { name: "buy", adds: ["bread"] },
      Step { name: "eat", removes: ["bread"], adds: ["full"] },
      Step { name: "buy", adds: ["bread"] },
    ],
    goal: ["bread"],
  }

  expect partial_order(plan, effort: each(0, default_effort)).kept == [2]
}

test "of two ways to do a job, the shorter is kept" {
  expect removed([buy, knead, bake], "bread") == [1, 2]
  expect removed([knead, bake, buy], "bread") == [0, 1]
}

const put_down = Step {
  name: "put down",
  needs: ["in hand"],
  adds: ["on bench"],
  removes: ["in hand"],
}

const pick_up = Step {
  name: "pick up",
  needs: ["on bench"],
  adds: ["in hand"],
  removes: ["on bench"],
}

test "a detour is removed, though neither half of it could go alone" {
  cut = Step { name: "cut", needs: ["in hand"], adds: ["slices"] }
  expect removed([put_down, pick_up, cut], "slices") == [0, 1]
}

test "a detour stays if one of its steps has to be kept" {
  inspect = Step { name: "inspect", needs: ["on bench"], must_keep: true }
  plan = Plan { start: ["in hand"], steps: [put_down, inspect, pick_up], goal: ["in hand"] }
  loose = partial_order(plan)
  expect loose.kept == [0, 1, 2] and loose.stages.size == 3 and loose.ordered_pairs == 3
}

test "a detour is removed when one step ends what two began" {
  plan = Plan {
    start: ["saw racked", "drill racked"],
    steps: [
      Step { name: "take saw", needs: ["saw racked"], adds: ["saw"], removes: ["saw racked"] },
      buy,
      Step { name: "take drill", adds: ["drill"], removes: ["drill racked"] },
      Step {
        name: "put both away",
        needs: ["saw", "drill"],
        adds: ["saw racked", "drill racked"],
        removes: ["saw", "drill"],
      },
    ],
    goal: ["bread", "saw racked", "drill racked"],
  }

  expect partial_order(plan).removed == [0, 2, 3]
}

test "a step that has to be kept also keeps its suppliers" {
  expect removed([knead, Step { ..bake, must_keep: true }, buy], "in hand") == [2]
}

test "a step is removed if one that was recorded later can do its job" {
  toast = Step { name: "toast", needs: ["bread"], adds: ["toast"] }
  expect removed([knead, bake, toast, Step { ..buy, must_keep: true }], "toast") == [0, 1]
}

test "a step that's only needless once others are moved may stay" {
  plan = Plan {
    steps: [
      Step { name: "bake", adds: ["bread"] },
      Step { name: "toast", needs: ["bread"], adds: ["toast"] },
      Step { name: "earn", adds: ["money"] },
      Step { ..buy, needs: ["money"], must_keep: true },
    ],
    goal: ["toast"],
  }

  loose = partial_order(plan)
  expect loose.kept.size == 4
  expect explain(plan, loose).lines().filter(line => line.contains(" before "))
    == ["#1 bake before #2 toast", "#3 earn before #4 buy bread"]
}

test "any detour is removed, whatever else goes on during it" {
  set_time_limit(120s)
  for seed in 0..1_000 {
    work = random_plan(u64(seed), seed % 7, 3)
    plan = interleaved(work, random_detour(u64(seed), 1 + seed % 11, 2 + seed % 5), u64(seed))
    loose = partial_order(plan, effort: 0)
    expect loose.kept.all(step => plan.steps[step].name != "wander")
  }
}

test "no run of the kept steps can be left out, unless one of them has to be kept" {
  set_time_limit(120s)
  for seed in 0..1_000 {
    plan = partly_needed_detour(u64(seed), 4 + seed % 13, 3 + seed % 4)
    kept = partial_order(plan, effort: 10_000).kept
    for from in 0..kept.size {
      for to in from + 1..=kept.size {
        expect kept[from..to].any(step => plan.steps[step].must_keep)
          or model.first_failure(plan, kept[..from] + kept[to..]) is not none
      }
    }
  }
}
