// Finds the loosest way to link some of a solution's needs afresh, while its other links stand.
//
// This is a branch-and-bound search. A flaw is a need with no supplier, or a step that could still
// fall inside a link and undo it. Each move mends one flaw by ordering two nodes. Moves only ever
// add ordered pairs, so a branch can be dropped once it has as many as the best solution.

part proofs/relink

import ./order { Mark, Order }
import ./problem { Need, Problem, Solution, is_ordering, is_outside, sequence_keeps_links }

// `is_complete` says that every choice was tried or ruled out before the effort ran out.
pub data Outcome { is_complete: Bool, effort_spent: i128, bookmark: Bookmark }

// Where a search was when its effort ran out. For each branch on the way there, with the deepest
// first, this has how many of its moves hadn't been ruled out.
pub type Bookmark = List<Size>

// Puts `first` before `second`, which leads to at least `cost` more ordered pairs. If `links` names
// a need, then `first` becomes its supplier.
type Move { first: Size, second: Size, cost: Size, links: Size? }

// A state to return to, and the moves that are left to try from it, with the cheapest last.
type Branch { mark: Mark, link_count: Size, moves: List<Move>, chosen: ProofOnly<List<Choice>> }

type Search {
  problem: read Problem,
  open_needs: [Size],
  order: Order,
  // The suppliers of the open needs, in the order that they were chosen.
  suppliers: Map<Size, Size> = Map(),
  pairs_to_beat: Size,
  effort_left: Size,
  task: ProofOnly<Task>,
}
  claim identical(@task.problem, @problem), @task.open == @open_needs
  claim @problem.are_need_ids(@open_needs), @problem.is_ordered_by(@order)

// Replaces `best` only with a strictly looser solution. A unit of effort is about one comparison of
// two nodes. To carry on from a call with the same `best` and needs, pass its outcome's bookmark.
// Getting back there takes some of the effort.
pub fn improve(
  problem: Problem,
  edit best: Solution,
  open_needs: [Size],
  effort: Size,
  take bookmark: Bookmark = [],
) -> Outcome {
  proved require problem.is_solved_by(best), problem.are_need_ids(open_needs)
  claim problem.is_solved_by(best)
  claim 0 < result.effort_spent < 1 << 120
  claim never panics

  nodes = best.order.sequence()
  proof sequence_keeps_links(problem, best, nodes)
  order = problem.least_order(best.suppliers, nodes, without: open_needs)
  setup = setup_effort(problem, order)
  var search = Search {
    problem,
    open_needs,
    order,
    pairs_to_beat: best.order.pairs,
    effort_left: effort,
    task: proof_only(Task { problem, open: open_needs, standing: best.suppliers }),
  }

  pairs = best.order.pairs
  is_complete = search.order.pairs == pairs or search.run(edit best, edit bookmark)

  // With fewer pairs to beat, the next call will branch differently.
  if best.order.pairs != pairs { bookmark.clear() }
  Outcome { is_complete, effort_spent: setup + effort - search.effort_left, bookmark }
}

// What it took to build the order that a search starts from.
fn setup_effort(problem: Problem, order: Order) -> i128 {
  proved require order.size > 0
  claim 0 < result < 1 << 110
  claim never panics

  var effort = i128(order.size * order.row_words)
  for id, need in problem.needs {
    invariant 0 < effort <= (id + 1) << 57

    effort += 1 + problem.undoers_of(need).size
  }

  effort
}

// Goes on from the bookmark. If the effort runs out, this moves the bookmark and returns false.
fn Search.run(edit self, edit best: Solution, edit bookmark: Bookmark) -> Bool {
  proved require @is_sound(), @task.is_done_by(best)
  claim @effort_left <= old @effort_left, @task.is_done_by(best)
  claim never panics

  var branches = List<Branch>()
  loop {
    invariant @effort_left <= old @effort_left, @task.is_done_by(best)
    invariant @is_sound(), @is_below(branches)

    // Finding new moves takes effort, and each pass uses up a move.
    decreases (@effort_left, moves_left(branches))

    choice = @next_choice() catch OutOfEffort(_) {
      bookmark = branches.map(branch => Size(branch.moves.size + 1)).reversed()
      return false
    }

    if choice is some(moves) {
      var left = moves.reversed()
      if bookmark.pop() is some(count) { left.truncate(count) }
      branches.push(Branch {
        mark: @order.mark(),
        link_count: @suppliers.size,
        moves: left,
        chosen: proof_only(@chosen()),
      })
    } else {
      @record(edit best)
    }

    if not @take_next_branch(edit branches) { return true }
  }
}

fn Search.record(edit self, edit best: Solution) {
  proved require @is_sound(), @has_weighed(@open_needs, none), @task.is_done_by(best)
  claim @task.is_done_by(best)
  claim never panics

  for at in 0..@suppliers.size {
    invariant best.suppliers.size == @task.standing.size
    invariant every id, supplier in @task.standing {
      @open_needs.has(id) or best.suppliers[id] == supplier
    }

    invariant every choice in @chosen()[..at] { best.suppliers.get(choice.key) == choice.value }

    best.suppliers[@suppliers.key_at(at)] = @suppliers.value_at(at)
  }

  best.order = @order
  @pairs_to_beat = @order.pairs
}

// Backs up to the latest move that could still beat the best solution, and makes it. Returns false
// if there's none.
fn Search.take_next_branch(edit self, edit branches: List<Branch>) -> Bool {
  proved require @is_below(branches)
  claim @effort_left == old @effort_left
  claim if result { @is_sound() and @is_below(branches) }
  claim if result { moves_left(branches) < moves_left(old branches) }
  claim never panics

  while not branches.is_empty() {
    invariant @is_below(branches), moves_left(branches) <= moves_left(old branches)
    decreases (branches.size, moves_left(branches))

    edit branch = branches[branches.size - 1]
    move = branch.moves.pop() else {
      _ = branches.pop()
      continue
    }

    @return_to(branch)
    if @order.pairs + move.cost < @pairs_to_beat {
      @make(move)
      return true
    }
  }

  false
}

fn Search.return_to(edit self, branch: Branch) {
  proved require branch.led_to(@order, @chosen()), branch.link_count == branch.chosen.size
  proved require @problem.is_ordered_by(branch.mark.order)
  claim @order == branch.mark.order, @chosen() == branch.chosen
  claim never panics

  @order.roll_back(branch.mark)
  for at in reverse branch.link_count..@suppliers.size {
    invariant @suppliers.size == at, branch.chosen.is_prefix_of(@suppliers.entry_list())

    _ = @suppliers.swap_remove(@suppliers.key_at(at))
  }
}

fn Search.make(edit self, move: Move) {
  proved require @is_sound(), @task.allows(@order, @chosen(), move)
  claim @is_sound(), @follows(old self), @has_made(move, old self)
  claim never panics

  @order.add(move.first, move.second)
  if move.links is some(id) { @suppliers[id] = move.first }
}

// Makes every move that's forced, and then returns the moves for one flaw, cheapest first. That's
// an empty list at a dead end, and none if no flaw is left.
fn Search.next_choice(edit self) -> List<Move>? {
  proved require @is_sound()
  claim @effort_left <= old @effort_left
  claim if succeeds {
    @is_sound() and @follows(old self) and @has_weighed(@open_needs, result)
  }

  claim if succeeds and result is some(moves) and not moves.is_empty() {
    @effort_left < old @effort_left
  }

  claim never panics

  loop {
    invariant @is_sound(), @follows(old self)
    decreases @effort_left

    spec before = self
    pairs = @order.pairs
    var choice: List<Move>? = none
    for at, id in @open_needs {
      invariant @is_sound(), @follows(before)
      invariant @effort_left < before.effort_left or (choice is none and @order.pairs == pairs)
      invariant if @order.pairs == pairs { @has_weighed(@open_needs[..at], choice) }

      if not @weigh_flaws_of(id, edit choice, proof_only(at)) { return [] }
    }

    // A forced move may have changed the costs that were worked out before it.
    if @order.pairs == pairs { return choice }
  }
}

// Weighs each flaw of the open need at one place in their list. Returns false at a dead end.
fn Search.weigh_flaws_of(
  edit self,
  id: Size,
  edit choice: List<Move>?,
  at: ProofOnly<Int>,
) -> Bool {
  proved require @is_sound(), 0 <= at < @open_needs.size, @open_needs[at] == id
  claim @effort_left <= old @effort_left
  claim if succeeds { @is_sound() and @follows(old self) }
  claim if succeeds and result { @effort_left < old @effort_left }
  claim if succeeds
      and result
      and @order == old @order
      and (old self).has_weighed(@open_needs[..at], old choice) {
    @has_weighed(@open_needs[..at + 1], choice)
  }

  claim never panics

  spec was_weighed = @has_weighed(@open_needs[..at], choice)
  if not @suppliers.has(id) and not @weigh(@ways_to_supply(id), edit choice) { return false }
  supplier = @suppliers.get(id) else return true
  need = @problem.needs[id]
  undoers = @problem.undoers_of(need)
  @spend(1 + undoers.size)
  for done, undoer in undoers {
    invariant @is_sound(), @follows(old self), @effort_left < old @effort_left
    invariant any chosen in @chosen() { chosen.key == id and chosen.value == supplier }
    invariant if was_weighed and @order == old @order {
      if choice is none {
        @has_weighed(@open_needs[..at], none)
          and every node in undoers[..done] { is_outside(@order, node, supplier, need) }
      } else {
        @has_weighed(@open_needs[..at + 1], choice)
      }
    }

    if not @threatens(undoer, supplier, need) { continue }
    if not @weigh(@ways_to_protect(undoer, supplier, need), edit choice) { return false }
  }

  true
}

// Takes the moves for one flaw, and returns false if there are none. A lone move is made at once.
// Otherwise the flaw that leaves the least to search becomes the choice.
fn Search.weigh(edit self, take moves: List<Move>, edit choice: List<Move>?) -> Bool {
  proved require @is_sound(), @allows(moves)
  claim result == not (old moves).is_empty(), @is_sound(), @follows(old self)
  claim if (old moves).size == 1 {
    @has_made((old moves)[0], old self)
  } else {
    identical(self, old self)
  }

  claim if (old moves).size > 1 {
    choice is some(chosen)
      and (choice == old choice or every move in chosen { (old moves).has(move) })
  } else {
    choice == old choice
  }

  claim never panics

  if moves.is_empty() { return false }
  moves.sort_by(move => move.cost)
  if moves.size == 1 {
    @make(moves[0])
  } else if not (choice is some(chosen) and @room_after(chosen) <= @room_after(moves)) {
    choice = moves
  }

  true
}

// Estimates how much there is to search below some moves, by how far each is from the bound.
fn Search.room_after(self, moves: [Move]) -> i128 {
  moves.sum(move => i128(@pairs_to_beat - @order.pairs - move.cost))
}

fn Search.ways_to_supply(edit self, id: Size) -> List<Move> {
  proved require @open_needs.has(id), not @suppliers.has(id)
  claim @effort_left <= old @effort_left
  claim if succeeds {
    @order == old @order and @allows(result) and every move in result { move.links == id }
  }

  claim if succeeds and not result.is_empty() { @effort_left < old @effort_left }
  claim never panics

  need = @problem.needs[id]
  undoers = @problem.undoers_of(need)
  var moves = List<Move>()
  for maker in @problem.makers_of(need) {
    invariant @order == old @order, @allows(moves), every found in moves { found.links == id }
    invariant @effort_left <= old @effort_left, moves.is_empty() or @effort_left < old @effort_left

    @spend(1)
    if maker == need.consumer or @order.precedes(need.consumer, maker) { continue }
    @spend(undoers.size)
    if undoers.any(
      undoer => @order.precedes(maker, undoer) and @order.precedes(undoer, need.consumer)
    ) {
      continue
    }

    move = @priced_link(id, maker) else continue

    // Nothing can beat a link that's already ordered and protected.
    if move.cost == 0 and not undoers.any(undoer => @threatens(undoer, maker, need)) {
      return [move]
    }

    moves.push(move)
  }

  moves
}

fn Search.ways_to_protect(edit self, undoer: Size, supplier: Size, need: Need) -> List<Move> {
  proved require undoer < @order.size, supplier < @order.size, need.consumer < @order.size
  claim @effort_left <= old @effort_left
  claim if succeeds {
    every move in result {
      can_add(@order, move.first, move.second)
        and move.links is none
        and ((move.first == need.consumer and move.second == undoer)
          or (move.first == undoer and move.second == supplier))
    }
  }

  claim never panics

  var moves = List<Move>()
  if @priced(need.consumer, undoer) is some(move) { moves.push(move) }
  if @priced(undoer, supplier) is some(move) { moves.push(move) }
  moves
}

fn Search.threatens(self, undoer: Size, supplier: Size, need: Need) -> Bool {
  proved require undoer < @order.size, supplier < @order.size, need.consumer < @order.size
  claim result == not is_outside(@order, undoer, supplier, need)

  undoer != need.consumer
    and not @order.precedes(undoer, supplier)
    and not @order.precedes(need.consumer, undoer)
}

// A link's price includes the protections that it forces. No undoer may be between its two ends.
// Returns none if it couldn't lead to a looser solution.
fn Search.priced_link(edit self, id: Size, supplier: Size) -> Move? {
  proved require @problem.needs.get(id) is some(wanted)
    and @problem.makes(supplier, wanted.condition)
    and can_add(@order, supplier, wanted.consumer)
    and is_clear(@problem, @order, supplier, wanted)
  claim @effort_left <= old @effort_left, if succeeds { @order == old @order }
  claim if succeeds and result is some(move) {
    move.first == supplier and move.second == @problem.needs[id].consumer and move.links == id
  }

  claim never panics

  need = @problem.needs[id]
  (mark, pairs) = (@order.mark(), @order.pairs)
  @add(supplier, need.consumer)
  for undoer in @problem.undoers_of(need) {
    invariant @order.grew_from(old @order), is_clear(@problem, @order, supplier, need)

    if @order.pairs >= @pairs_to_beat { break }
    if not @threatens(undoer, supplier, need) { continue }
    if @order.precedes(supplier, undoer) {
      @add(need.consumer, undoer)
    } else if @order.precedes(undoer, need.consumer) {
      @add(undoer, supplier)
    }
  }

  cost = @order.pairs - pairs
  @order.roll_back(mark)
  if pairs + cost >= @pairs_to_beat { return none }
  Move { first: supplier, second: need.consumer, cost, links: id }
}

// Returns none if the move would make a cycle, or couldn't lead to a looser solution.
fn Search.priced(edit self, first: Size, second: Size) -> Move? {
  proved require first < @order.size, second < @order.size

  cost = try @order.cost(first, second)
  @spend_on_pairs(cost)
  if @order.pairs + cost < @pairs_to_beat {
    Move { first, second, cost, links: none }
  } else {
    none
  }
}

fn Search.add(edit self, first: Size, second: Size) {
  proved require can_add(@order, first, second)

  pairs = @order.pairs
  @order.add(first, second)
  @spend_on_pairs(@order.pairs - pairs)
}

// Adding or counting new pairs looks at every node, and then at the row of each that's affected.
fn Search.spend_on_pairs(edit self, pairs: Size) {
  claim @effort_left <= old @effort_left
  claim never panics

  if pairs > 0 {
    @spend(@order.size + min(pairs, @order.size) * @order.row_words)
  }
}

type OutOfEffort {}

fn Search.spend(edit self, effort: Size) fails OutOfEffort {
  if effort > @effort_left {
    @effort_left = 0
    fail OutOfEffort {}
  }

  @effort_left -= effort
}
