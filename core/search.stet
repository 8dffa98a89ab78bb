// Decides where the search's effort goes.
//
// Relinking every need at once finds the loosest order, but in a large plan it gets lost among
// choices that have little to do with each other. So this relinks a few related needs at a time,
// and widens that window whenever it stops helping, until the window holds them all.
//
// A search runs from one checkpoint to the next, and is never told how much effort the caller has.
// So one that goes further passes through every state of one that stops sooner.

import ./order { Order }
import ./problem { Problem, Solution }
import ./relink { Bookmark }

// The checkpoints are this much effort, halved or doubled any number of times.
pub const default_effort = 1_000_000_000

const first_width = 8

// No window but the last gets more than one part in this many of the default effort, or of a later
// checkpoint, so that a hard one can't starve the rest.
const effort_parts = 200

// The best solution so far, and where the search for a looser one has got to.
pub data Found { solution: Solution, is_loosest: Bool, effort_spent: Size, round: Round }

// A pass over the windows of one width.
pub data Round {
  width: Width = first_width,
  next_window: Size = 0,
  // How far that window had got, if a checkpoint cut it short.
  bookmark: Bookmark = [],
  will_repeat: Bool = false,
}

type Width = Size where it >= first_width

// What's known with no effort. The search will go on from `next_window`, and come back to the
// windows before that one.
pub fn begin(problem: Problem, next_window: Size) -> Found {
  claim problem.is_solved_by(result.solution)
  claim never panics

  var solution = problem.first_solution()
  needs = problem.needs_with_a_choice()
  is_loosest =
    needs.size <= first_width and relink.improve(problem, edit solution, needs, 0).is_complete
  round = Round { next_window, will_repeat: next_window > 0 }
  Found { solution, is_loosest, effort_spent: 0, round }
}

// The effort that a search will have spent in all when it next pauses.
pub fn Found.next_checkpoint(self) -> Int {
  claim result > @effort_spent
  claim never panics

  // Each pause can cost a look for needless steps, which is slow in a large plan. So up to the
  // default effort, there's none until the search could have set up a window for each step.
  order = @solution.order
  too_soon = max(i128(order.size) * order.size * order.row_words, @effort_spent)
  var checkpoint = default_effort
  while checkpoint / 2 > too_soon { checkpoint /= 2 }
  while checkpoint <= @effort_spent { checkpoint *= 2 }
  checkpoint
}

// Searches until it has spent `checkpoint` in all, or has ruled out every looser order.
pub fn Found.search_until(edit self, problem: Problem, checkpoint: Size) {
  proved require problem.is_solved_by(@solution), @effort_spent <= checkpoint
  claim problem.is_solved_by(@solution), @effort_spent == checkpoint
  claim never panics

  var effort_left: Size = checkpoint - @effort_spent
  @effort_spent = checkpoint
  needs = problem.needs_with_a_choice()
  share = max(checkpoint, default_effort) / effort_parts
  least_spent = least_window_effort(@solution.order)

  // Windows that were too hard are worth another try once their share has grown.
  if checkpoint > default_effort and @round.width >= needs.size { @round = Round {} }

  while @round.width < needs.size {
    // A round only repeats if it began partway, or has spent some effort.
    decreases (needs.size - @round.width, effort_left, if @round.will_repeat { 1 } else { 0 })

    all = windows(problem, needs, @round.width)
    for at in @round.next_window..all.size {
      @round.next_window = at
      if effort_left == 0 { return }
      (pairs, allowed) = (@solution.order.pairs, min(effort_left, share))
      outcome =
        relink.improve(problem, edit @solution, all[at], allowed, replace(edit @round.bookmark, []))
      if @solution.order.pairs < pairs { @round.will_repeat = true }
      if allowed < share and not outcome.is_complete {
        @round.bookmark = outcome.bookmark
        return
      }

      spent = max(outcome.effort_spent, least_spent)
      effort_left = if spent < effort_left { effort_left - Int(spent) } else { 0 }
    }

    @round = Round { width: if @round.will_repeat { @round.width } else { 2 * @round.width } }
  }

  outcome = relink.improve(problem, edit @solution, needs, effort_left, @round.bookmark)
  @is_loosest = outcome.is_complete
  @round.bookmark = outcome.bookmark
}

// Each window builds the order afresh, which joins two rows for each ordering. Its own count of its
// effort covers about two orderings for each step, and there may be thousands.
fn least_window_effort(order: Order) -> i128 {
  proved require order.is_strict()
  claim never panics

  orderings = order.immediate_predecessors().sum(firsts => i128(firsts.size))
  orderings * order.row_words / 2
}

// Overlapping runs of the needs: first those of neighboring steps, and then those of the same
// facts.
fn windows(problem: Problem, needs: [Size], width: Size) -> List<List<Size>> {
  proved require problem.are_need_ids(needs), width >= 2
  claim every window in result { problem.are_need_ids(window) }

  runs(needs, width) + runs(needs.sorted_by(id => problem.needs[id].condition), width)
}

fn runs(needs: [Size], width: Size) -> List<List<Size>> {
  proved require needs.all_distinct(id => id), width >= 2
  claim every run in result {
    run.all_distinct(id => id) and every id in run { needs.has(id) }
  }

  var found = List<List<Size>>()
  for from in 0..needs.size - width / 2 by width / 2 {
    found.push(needs[from..].first_items(width))
  }

  found
}
