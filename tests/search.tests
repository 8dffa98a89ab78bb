import loosen { Plan, Step, partial_order }
import random
import ./model
import ./plans { joined, keeping_all, random_plan, reading, recorded_again }

test "another supplier loosens the order, even one that was recorded later" {
  loose = partial_order(reading)
  expect loose.stages == [[0, 3], [1, 2]]
  expect loose.ordered_pairs == 2 and loose.is_loosest
}

test "with no effort, the recorded suppliers stay and the order isn't called the loosest" {
  loose = partial_order(reading, effort: 0)
  expect loose.stages == [[0, 3], [1], [2]]
  expect loose.ordered_pairs == 3 and not loose.is_loosest
}

// Baking is only seen to be needless once the steps have been loosened.
const toasting = Plan {
  steps: [
    Step { name: "knead", adds: ["dough"] },
    Step { name: "bake", needs: ["dough"], adds: ["bread"] },
    Step { name: "toast", needs: ["bread"], adds: ["toast"] },
    Step { name: "buy bread", adds: ["bread"], must_keep: true },
  ],
  goal: ["toast"],
}

test "the recorded suppliers stay when loosening removes steps elsewhere" {
  loose = partial_order(joined([reading, toasting]), effort: 0)
  expect loose.removed == [4, 5]
  expect loose.stages == [[0, 3, 7], [1, 6], [2]]
}

test "a search that keeps the same steps changes nothing unless it's strictly looser" {
  set_time_limit(120s)
  for seed in 0..500 {
    plan = random_plan(u64(seed), 4 + seed % 9, 1 + seed % 4)
    (plain, searched) = (partial_order(plan, effort: 0), partial_order(plan, effort: 100_000))
    if searched.removed == plain.removed and searched.ordered_pairs >= plain.ordered_pairs {
      expect searched == loosen.LoosePlan { ..plain, is_loosest: searched.is_loosest }
    }
  }
}

test "a threat moves to the side of a link where it costs less" {
  plan = Plan {
    steps: [
      Step { name: "fetch saw", adds: ["saw"] },
      Step { name: "saw", needs: ["saw"], adds: ["planks"], removes: ["clean"] },
      Step { name: "sweep", adds: ["clean"] },
      Step { name: "varnish", needs: ["clean"], adds: ["varnished"] },
    ],
    goal: ["planks", "varnished"],
  }

  expect partial_order(plan, effort: 0).ordered_pairs == 6
  loose = partial_order(plan)
  expect loose.stages == [[0, 2], [3], [1]] and loose.ordered_pairs == 4
}

test "a small plan gets the loosest order that there is" {
  set_time_limit(120s)
  var improved = 0
  for seed in 0..800 {
    plan = random_plan(u64(seed), 3 + seed % 4, 1 + seed % 3)
    loose = partial_order(plan)
    expect loose.is_loosest and loose.ordered_pairs == model.fewest_pairs(plan, loose.kept)
    if loose.ordered_pairs < partial_order(plan, effort: 0).ordered_pairs { improved += 1 }
  }

  // These plans would show little if the search had nothing to find in them.
  expect improved > 50
}

test "a search that's cut short is only called the loosest if it is" (seed: u64, effort: u8) {
  plan = random_plan(seed, 6, 2)
  loose = partial_order(plan, effort: 4 * Int(effort))
  expect not loose.is_loosest or loose.ordered_pairs == model.fewest_pairs(plan, loose.kept)
}

// These plans are too large for the model, but each recording starts the search somewhere else.
test "no recording of the same steps beats an order that's called the loosest" {
  set_time_limit(120s)
  var (finished, beaten) = (0, 0)
  for seed in 0..150 {
    plan = keeping_all(random_plan(u64(seed), 8 + seed % 5, 2 + seed % 4))
    var results = List<loosen.LoosePlan>()
    for recording in 0..4 {
      again = recorded_again(plan, u64(recording))
      for effort in [0, 2_000, 20_000, 2_000_000] { results.push(partial_order(again, effort)) }
    }

    fewest = results.map(loose => loose.ordered_pairs).min()
    expect results.all(loose => not loose.is_loosest or loose.ordered_pairs == fewest)
    finished += results.count(loose => loose.is_loosest)
    beaten += results.count(loose => loose.ordered_pairs != fewest)
  }

  // Both kinds of result have to be common for this to show much.
  expect finished > 500 and beaten > 500
}

test "a plan too large to search whole is still as loose as its parts can be" {
  set_time_limit(120s)
  var parts = List.filled_by(20, seed => random_plan(u64(seed), 5, 2))
  for edit part in parts {
    for edit step in part.steps { step.must_keep = true }
  }

  fewest =
    parts.sum(part => model.fewest_pairs(part, [0, 1, 2, 3, 4]) else panic("each part works"))
  expect partial_order(joined(parts), effort: 0).ordered_pairs > fewest
  loose = partial_order(joined(parts), effort: 10_000_000)
  expect loose.ordered_pairs == fewest and not loose.is_loosest
}

test "a large plan's order is safe wherever the search stops" {
  set_time_limit(120s)
  seed = u64(each(0..5))
  plan = random_plan(seed, 150, 30)
  loose = partial_order(plan, effort: each(0, 1, 100_000, 5_000_000))
  var rng = random.new(seed), done = List<Int>()
  while done.size < loose.kept.size {
    done.push(rng.choice(model.ready_steps(loose, done)) else panic("no step is ready"))
  }

  expect model.first_failure(plan, done) is none
}

test "searching never keeps a step that would have gone without it" {
  set_time_limit(120s)
  for seed in 0..300 {
    plan = random_plan(u64(seed), 20, 3 + seed % 4)
    removed = partial_order(plan, effort: 500_000).removed
    expect partial_order(plan, effort: 0).removed.all(step => removed.has(step))
  }
}
