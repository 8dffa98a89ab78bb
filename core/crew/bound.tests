import /loosen { Step, partial_order }

const breakfast = Plan {
  steps: [
    Step { name: "shop", adds: ["bread", "eggs"], duration: 2 },
    Step { name: "toast", needs: ["bread"], adds: ["toast"], duration: 3, is_unattended: true },
    Step { name: "fry", needs: ["eggs"], must_keep: true, duration: 4 },
    Step { name: "butter", needs: ["toast"], must_keep: true, duration: 2 },
    Step { name: "lay table", must_keep: true, duration: 7 },
  ],
  goal: [],
}

test "a tail goes by the longest chain, and not by the longest next step" {
  expect tails_of(breakfast, partial_order(breakfast)) == [7, 5, 4, 2, 7]
}

test "the bound is each worker's share, rounded up, until the longest tail is larger" {
  loose = partial_order(breakfast)
  (crew, expected) = each((1, 15), (2, 8), (3, 7), (Int.max_value(), 7))
  expect lower_bound(breakfast, loose, tails_of(breakfast, loose), crew) == expected
}
