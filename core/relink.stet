// Finds the loosest way to link some of a solution's needs afresh, while its other links stand.
//
// This is a branch-and-bound search. A flaw is a need with no supplier, or a step that could still
// fall inside a link and undo it. Each move mends one flaw by ordering two nodes. Moves only ever
// add ordered pairs, so a branch can be dropped once it has as many as the best solution.

import ./order { Mark, Order }
import ./problem { Need, Problem, Solution }

// `is_complete` says that every choice was tried or ruled out before the effort ran out.
pub data Outcome { is_complete: Bool, effort_spent: Int }

// Puts `first` before `second`, which leads to at least `cost` more ordered pairs. If `links` names
// a need, then `first` becomes its supplier.
type Move { first: Size, second: Size, cost: Int, links: Size? }

// A state to return to, and the moves that are left to try from it, with the cheapest last.
type Branch { mark: Mark, link_count: Size, moves: List<Move> }

spec fn moves_left(branches: [Branch]) -> Int { branches.sum(branch => branch.moves.size) }

type Search {
  problem: read Problem,
  open_needs: [Size],
  order: Order,
  // The suppliers of the open needs, in the order that they were chosen.
  suppliers: Map<Size, Size> = Map(),
  pairs_to_beat: Int,
  effort_left: Int,
}

// Replaces `best` only with a strictly looser solution. A unit of effort is about one comparison of
// two nodes.
pub fn improve(problem: Problem, edit best: Solution, open_needs: [Size], effort: Int) -> Outcome {
  claim result.effort_spent >= 0
  claim result.effort_spent > 0 or problem.needs.is_empty()

  order = problem.least_order(best.suppliers, best.order.sequence(), without: open_needs)
  setup =
    order.size * order.row_words + problem.needs.sum(need => 1 + problem.undoers_of(need).size)
  var search = Search {
    problem,
    open_needs,
    order,
    pairs_to_beat: best.order.pairs,
    effort_left: effort,
  }

  is_complete = search.order.pairs == best.order.pairs or search.run(edit best)
  Outcome { is_complete, effort_spent: setup + effort - search.effort_left }
}

// Returns false if the effort ran out.
fn Search.run(edit self, edit best: Solution) -> Bool {
  claim @effort_left <= old @effort_left

  var branches = List<Branch>()
  loop {
    invariant @effort_left <= old @effort_left

    // Finding new moves takes effort, and each pass uses up a move.
    decreases (max(@effort_left, 0), moves_left(branches))

    choice = @next_choice() catch OutOfEffort(_) { return false }
    if choice is some(moves) {
      branches.push(Branch {
        mark: @order.mark(),
        link_count: @suppliers.size,
        moves: moves.reversed(),
      })
    } else {
      @record(edit best)
    }

    if not @take_next_branch(edit branches) { return true }
  }
}

fn Search.record(edit self, edit best: Solution) {
  for id, supplier in @suppliers { best.suppliers[id] = supplier }
  best.order = @order
  @pairs_to_beat = @order.pairs
}

// Backs up to the latest move that could still beat the best solution, and makes it. Returns false
// if there's none.
fn Search.take_next_branch(edit self, edit branches: List<Branch>) -> Bool {
  claim @effort_left == old @effort_left
  claim if result { moves_left(branches) < moves_left(old branches) }

  while not branches.is_empty() {
    invariant moves_left(branches) <= moves_left(old branches)
    decreases (branches.size, moves_left(branches))

    edit branch = branches[branches.size - 1]
    move = branch.moves.pop() else {
      _ = branches.pop()
      continue
    }

    @order.roll_back(branch.mark)
    for at in reverse branch.link_count..@suppliers.size {
      _ = @suppliers.swap_remove(@suppliers.key_at(at))
    }

    if @order.pairs + move.cost < @pairs_to_beat {
      @make(move)
      return true
    }
  }

  false
}

fn Search.make(edit self, move: Move) {
  @order.add(move.first, move.second)
  if move.links is some(id) { @suppliers[id] = move.first }
}

// Makes every move that's forced, and then returns the moves for one flaw, cheapest first. That's
// an empty list at a dead end, and none if no flaw is left.
fn Search.next_choice(edit self) -> List<Move>? {
  claim @effort_left <= old @effort_left
  claim if succeeds and result is some(moves) and not moves.is_empty() {
    0 <= @effort_left < old @effort_left
  }

  loop {
    invariant @effort_left <= old @effort_left
    decreases max(@effort_left, 0)

    spec effort_before = @effort_left
    pairs = @order.pairs
    var choice: List<Move>? = none
    for id in @open_needs {
      invariant @effort_left <= effort_before
      invariant 0 <= @effort_left < effort_before or (choice is none and @order.pairs == pairs)

      need = @problem.needs[id]
      if not @suppliers.has(id) and not @weigh(@ways_to_supply(id), edit choice) { return [] }
      supplier = @suppliers.get(id) else continue
      @spend(1 + @problem.undoers_of(need).size)
      for undoer in @problem.undoers_of(need) {
        invariant 0 <= @effort_left < effort_before

        if not @threatens(undoer, supplier, need) { continue }
        if not @weigh(@ways_to_protect(undoer, supplier, need), edit choice) { return [] }
      }
    }

    // A forced move may have changed the costs that were worked out before it.
    if @order.pairs == pairs { return choice }
  }
}

// Takes the moves for one flaw, and returns false if there are none. A lone move is made at once.
// Otherwise the flaw that leaves the least to search becomes the choice.
fn Search.weigh(edit self, take moves: List<Move>, edit choice: List<Move>?) -> Bool {
  if moves.is_empty() { return false }
  moves.sort_by(move => move.cost)
  if moves.size == 1 {
    @make(moves[0])
  } else if not (choice is some(chosen) and @room_after(chosen) <= @room_after(moves)) {
    choice = moves
  }

  true
}

// Estimates how much there is to search below some moves, by how far each is from the bound.
fn Search.room_after(self, moves: [Move]) -> Int {
  moves.sum(move => @pairs_to_beat - @order.pairs - move.cost)
}

fn Search.ways_to_supply(edit self, id: Size) -> List<Move> {
  claim @effort_left <= old @effort_left
  claim if succeeds and not result.is_empty() { 0 <= @effort_left < old @effort_left }

  need = @problem.needs[id]
  undoers = @problem.undoers_of(need)
  var moves = List<Move>()
  for maker in @problem.makers_of(need) {
    invariant @effort_left <= old @effort_left
    invariant moves.is_empty() or 0 <= @effort_left < old @effort_left

    @spend(1)
    if maker == need.consumer or @order.precedes(need.consumer, maker) { continue }
    @spend(undoers.size)
    if undoers.any(
      undoer => @order.precedes(maker, undoer) and @order.precedes(undoer, need.consumer)
    ) {
      continue
    }

    move = @priced_link(id, maker) else continue

    // Nothing can beat a link that's already ordered and protected.
    if move.cost == 0 and not undoers.any(undoer => @threatens(undoer, maker, need)) {
      return [move]
    }

    moves.push(move)
  }

  moves
}

fn Search.ways_to_protect(edit self, undoer: Size, supplier: Size, need: Need) -> List<Move> {
  var moves = List<Move>()
  if @priced(need.consumer, undoer) is some(move) { moves.push(move) }
  if @priced(undoer, supplier) is some(move) { moves.push(move) }
  moves
}

fn Search.threatens(self, undoer: Size, supplier: Size, need: Need) -> Bool {
  undoer != need.consumer
    and not @order.precedes(undoer, supplier)
    and not @order.precedes(need.consumer, undoer)
}

// A link's price includes the protections that it forces. No undoer may be between its two ends.
// Returns none if it couldn't lead to a looser solution.
fn Search.priced_link(edit self, id: Size, supplier: Size) -> Move? {
  claim @effort_left <= old @effort_left
  claim if succeeds and old @effort_left >= 0 { @effort_left >= 0 }

  need = @problem.needs[id]
  (mark, pairs) = (@order.mark(), @order.pairs)
  @add(supplier, need.consumer)
  for undoer in @problem.undoers_of(need) {
    if @order.pairs >= @pairs_to_beat { break }
    if not @threatens(undoer, supplier, need) { continue }
    if @order.precedes(supplier, undoer) {
      @add(need.consumer, undoer)
    } else if @order.precedes(undoer, need.consumer) {
      @add(undoer, supplier)
    }
  }

  cost = @order.pairs - pairs
  @order.roll_back(mark)
  if pairs + cost >= @pairs_to_beat { return none }
  Move { first: supplier, second: need.consumer, cost, links: id }
}

// Returns none if the move would make a cycle, or couldn't lead to a looser solution.
fn Search.priced(edit self, first: Size, second: Size) -> Move? {
  cost = try @order.cost(first, second)
  @spend_on_pairs(cost)
  if @order.pairs + cost < @pairs_to_beat {
    Move { first, second, cost, links: none }
  } else {
    none
  }
}

fn Search.add(edit self, first: Size, second: Size) {
  pairs = @order.pairs
  @order.add(first, second)
  @spend_on_pairs(@order.pairs - pairs)
}

// Adding or counting new pairs looks at every node, and then at the row of each that's affected.
fn Search.spend_on_pairs(edit self, pairs: Int) {
  if pairs > 0 {
    @spend(@order.size + min(pairs, @order.size) * @order.row_words)
  }
}

type OutOfEffort {}

fn Search.spend(edit self, effort: Int) fails OutOfEffort {
  @effort_left -= effort
  if @effort_left < 0 { fail OutOfEffort {} }
}
