// More effort never gives a worse answer.

import loosen { Plan, Step, default_effort, partial_order }
import random
import ./plans { Parcel, delivery_round, random_plan, random_round }

// The efforts have to be in rising order.
fn expect_never_worse(plan: Plan, efforts: [Size]) {
  var previous: (Int, Int)? = none
  for effort in efforts {
    loose = partial_order(plan, effort)
    steps_and_pairs = (Int(loose.kept.size), loose.ordered_pairs)
    if previous is some(with_less) { expect steps_and_pairs <= with_less }
    previous = steps_and_pairs
  }
}

test "more effort adds no trips to a delivery round" {
  set_time_limit(120s)
  plan = delivery_round(
    ["C"],
    [
      Parcel { from: "C", to: "B" },
      Parcel { from: "B", to: "D" },
      Parcel { from: "B", to: "A" },
      Parcel { from: "C", to: "B" },
      Parcel { from: "C", to: "A" },
      Parcel { from: "A", to: "C" },
    ],
  )

  expect plan.steps.size == 21
  expect_never_worse(plan, [0, 10_000, 100_000, 1_000_000, 30_000_000, default_effort])
}

test "a step that a short search shows to be needless isn't kept by a longer one" {
  plan = Plan {
    steps: [
      Step { name: "1", adds: ["x", "a"] },
      Step { name: "2", removes: ["x"], must_keep: true },
      Step { name: "3", adds: ["y"], must_keep: true },
      Step { name: "4", needs: ["y"], needs_absent: ["x"], removes: ["y"] },
      Step { name: "5", needs_absent: ["y"], adds: ["b"] },
      Step { name: "6", adds: ["x", "c"] },
    ],
    goal: ["a", "b", "c"],
  }

  expect_never_worse(plan, List.filled_by(2_001, effort => Size(effort)) + [default_effort])
}

// Efforts from 0 up to a limit, each a random part larger than the last.
fn rising_efforts(seed: u64, limit: Size) -> List<Size> {
  var rng = random.new(seed), efforts = List<Size>(), effort: Size = 0
  while effort <= limit {
    efforts.push(effort)
    effort += 1 + rng.below(100 + 2 * effort)
  }

  efforts
}

test "more effort is never worse for a random plan" {
  set_time_limit(120s)
  for seed in 0..200 {
    plan = random_plan(u64(seed), seed % 31, 1 + seed % 6)
    expect_never_worse(plan, rising_efforts(u64(seed), 500_000))
  }
}

test "more effort is never worse for a random delivery round" {
  set_time_limit(120s)
  for seed in 0..24 {
    plan = random_round(u64(seed), trucks: 1 + seed % 3, places: 5, parcels: 2 + seed)
    expect_never_worse(plan, rising_efforts(u64(seed), 4_000_000))
  }
}

// Ignoring the effort would pass the tests above. These totals are what the default effort gives if
// needless steps are only looked for when a search has ended.
test "a little effort is enough to shorten small delivery rounds" {
  set_time_limit(120s)
  answers = List.filled_by(30, seed => {
    partial_order(random_round(u64(seed), trucks: 1, places: 5, parcels: 6), effort: 1_000_000)
  })

  expect answers.sum(loose => loose.kept.size) <= 588
  expect answers.sum(loose => loose.ordered_pairs) <= 5_183
}
