// What's true of the search at every move, so that whatever it records is a solution.

part of relink

// What a search was asked to do. `standing` has the supplier of each need that isn't open.
spec data Task { problem: Problem, open: List<Size>, standing: List<Size> }

// An open need's id, and the supplier that's been chosen for it.
type Choice = MapEntry<Size, Size>

// The standing links are protected, the chosen ones are supplied, and each ordering serves a link.
spec fn Task.is_sound(self, order: Order, chosen: [Choice]) -> Bool {
  @standing.size == @problem.needs.size
    and @problem.is_ordered_by(order)
    and (every id, need in @problem.needs {
      @open.has(id) or @problem.is_linked(order, @standing[id], need)
    })
    and (every choice in chosen {
      @open.has(choice.key)
        and @problem.needs.get(choice.key) is some(need)
        and @problem.makes(choice.value, need.condition)
        and order.has(choice.value, need.consumer)
    })
    and every first in 0..order.size {
      every second in 0..order.size {
        if is_ordering(order, first, second) {
          @serves_standing(first, second) or @serves_chosen(chosen, first, second)
        }
      }
    }
}

spec fn Task.serves_standing(self, first: Size, second: Size) -> Bool {
  any id, need in @problem.needs {
    not @open.has(id)
      and id < @standing.size
      and @problem.serves(first, second, @standing[id], need)
  }
}

spec fn Task.serves_chosen(self, chosen: [Choice], first: Size, second: Size) -> Bool {
  any choice in chosen {
    @problem.needs.get(choice.key) is some(need)
      and @problem.serves(first, second, choice.value, need)
  }
}

// Whether a move makes no cycle, and either links a need that has no supplier or protects a link.
spec fn Task.allows(self, order: Order, chosen: [Choice], move: Move) -> Bool {
  can_add(order, move.first, move.second)
    and if move.links is some(id) {
      @open.has(id)
        and (every choice in chosen { choice.key != id })
        and @problem.needs.get(id) is some(need)
        and @problem.makes(move.first, need.condition)
        and move.second == need.consumer
    } else {
      @serves_chosen(chosen, move.first, move.second)
    }
}

spec fn Task.allows_all(self, order: Order, chosen: [Choice], moves: [Move]) -> Bool {
  every move in moves { @allows(order, chosen, move) }
}

spec fn can_add(order: Order, first: Size, second: Size) -> Bool {
  first < order.size and second < order.size and first != second and not order.has(second, first)
}

spec fn Task.is_done_by(self, best: Solution) -> Bool {
  @problem.is_solved_by(best)
    and best.suppliers.size == @standing.size
    and every id, supplier in @standing { @open.has(id) or best.suppliers[id] == supplier }
}

// Whether an open need has a supplier, and no threat to that link is left.
spec fn Task.has_no_flaw(self, order: Order, chosen: [Choice], id: Size) -> Bool {
  any choice in chosen {
    choice.key == id
      and @problem.needs.get(id) is some(need)
      and @problem.is_linked(order, choice.value, need)
  }
}

// Whether no undoer is already ordered between the two ends of a link.
spec fn is_clear(problem: Problem, order: Order, supplier: Size, need: Need) -> Bool {
  every node: Size {
    not (problem.undoes(node, need)
      and order.has(supplier, node)
      and order.has(node, need.consumer))
  }
}

spec fn Branch.led_to(self, order: Order, chosen: [Choice]) -> Bool {
  order.grew_from(@mark.order) and @chosen.is_prefix_of(chosen)
}

// Whether the search can go back to each of these branches in turn, and make any of its moves.
spec fn Task.can_resume(self, branches: [Branch]) -> Bool {
  every later, branch in branches {
    @is_sound(branch.mark.order, branch.chosen)
      and @allows_all(branch.mark.order, branch.chosen, branch.moves)
      and branch.link_count == branch.chosen.size
      and every at in 0..later { branches[at].led_to(branch.mark.order, branch.chosen) }
  }
}

spec fn moves_left(branches: [Branch]) -> Int { branches.sum(branch => branch.moves.size) }

spec fn Search.chosen(self) -> [Choice] { @suppliers.entry_list() }

spec fn Search.is_sound(self) -> Bool { @task.is_sound(@order, @chosen()) }

spec fn Search.allows(self, moves: [Move]) -> Bool { @task.allows_all(@order, @chosen(), moves) }

spec fn Search.is_below(self, branches: [Branch]) -> Bool {
  @task.can_resume(branches) and every branch in branches { branch.led_to(@order, @chosen()) }
}

// Whether only moves and effort separate this search from an earlier one.
spec fn Search.follows(self, earlier: Search) -> Bool {
  @order.grew_from(earlier.order)
    and earlier.chosen().is_prefix_of(@chosen())
    and @effort_left <= earlier.effort_left
}

spec fn Search.has_made(self, move: Move, before: Search) -> Bool {
  @order.has(move.first, move.second)
    and @chosen()
      == if move.links is some(id) {
        before.chosen() + [Choice { key: id, value: move.first }]
      } else {
        before.chosen()
      }
}

// Whether the moves link none but these needs.
spec fn link_only(moves: [Move], ids: [Size]) -> Bool {
  every move in moves {
    if move.links is some(id) { ids.has(id) }
  }
}

// What a pass knows once it has looked at some needs, if the order hasn't changed meanwhile.
spec fn Search.has_weighed(self, ids: [Size], choice: List<Move>?) -> Bool {
  if choice is some(moves) {
    @allows(moves) and link_only(moves, ids)
  } else {
    every id in ids { @task.has_no_flaw(@order, @chosen(), id) }
  }
}
