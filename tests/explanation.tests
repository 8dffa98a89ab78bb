import loosen { Plan, Step, explain, partial_order }
import ./model
import ./plans { random_plan }

const floor = Plan {
  start: ["wood"],
  steps: [
    Step { name: "sand", needs: ["wood"], adds: ["smooth", "dusty"] },
    Step { name: "sweep", removes: ["dusty"] },
    Step { name: "buy varnish", adds: ["varnish"] },
    Step { name: "sweep", removes: ["dusty"] },
    Step { name: "varnish", needs: ["smooth", "varnish"], needs_absent: ["dusty"], adds: ["done"] },
  ],
  goal: ["done"],
}

test "an explanation gives the removed steps, the stages and each reason" {
  expect explain(floor, partial_order(floor)) == """
    4 steps in 3 stages. Ordered pairs: 4 of 6 (the fewest for these steps, with one supplier for each requirement).

    Not needed: #4 sweep

    Stage 1: #1 sand, #3 buy varnish
    Stage 2: #2 sweep
    Stage 3: #5 varnish

    #1 sand before #2 sweep
      #1 would undo not "dusty", which #2 supplies to #5
    #2 sweep before #5 varnish
      #2 supplies not "dusty"
    #3 buy varnish before #5 varnish
      #3 supplies "varnish"
    """
}

test "one ordering can have several reasons" {
  plan = Plan {
    start: ["open"],
    steps: [
      Step { name: "work", needs: ["open"], adds: ["takings"], removes: ["tidy"] },
      Step { name: "close", needs: ["takings"], adds: ["tidy"], removes: ["open"] },
    ],
    goal: ["tidy"],
  }

  expect explain(plan, partial_order(plan)).ends_with("""
    #1 work before #2 close
      #2 would undo "open", which #1 needs
      #1 supplies "takings"
      #1 would undo "tidy", which #2 supplies to the goal
    """)
}

test "an unfinished search says so" {
  expect explain(floor, partial_order(floor, effort: 0)).contains("(more effort may find fewer)")
}

test "an empty plan has only a summary" {
  plan = Plan { steps: [], goal: [] }
  expect explain(plan, partial_order(plan))
    == "0 steps in 0 stages. Ordered pairs: 0 of 0 (the fewest for these steps, with one supplier for each requirement)."
}

// Each cook only has to go before its own wipe, since whichever wipe is last leaves it clean.
test "an order isn't called the fewest possible, since one with no fixed supplier may have fewer" {
  plan = Plan {
    start: ["clean"],
    steps: [
      Step { name: "cook A", adds: ["a"], removes: ["clean"] },
      Step { name: "wipe A", needs: ["a"], adds: ["clean", "A done"] },
      Step { name: "cook B", adds: ["b"], removes: ["clean"] },
      Step { name: "wipe B", needs: ["b"], adds: ["clean", "B done"] },
    ],
    goal: ["clean", "A done", "B done"],
  }

  expect explain(plan, partial_order(plan)).lines()[0]
    == "4 steps in 2 stages. Ordered pairs: 3 of 6 (the fewest for these steps, with one supplier for each requirement)."
}

test "the summary says just what the search has ruled out" (seed: u64, effort: u16) {
  plan = random_plan(seed, 5, 2)
  loose = partial_order(plan, effort)
  summary = explain(plan, loose).lines()[0]
  if loose.is_loosest {
    expect summary.ends_with(
      "(the fewest for these steps, with one supplier for each requirement)."
    )
    fewest = model.fewest_pairs(plan, loose.kept) else panic("the kept steps work")
    expect summary.contains("Ordered pairs: {fewest} of ")
  } else {
    expect summary.ends_with("(more effort may find fewer).")
  }
}
