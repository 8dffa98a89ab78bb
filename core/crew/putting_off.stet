// The rule for putting off the steps that are marked as just in time.

part proofs/putting_off

import ../chains { Chains }
import ../loose_plan { LoosePlan }
import ../plan { Plan }
import ./clashes { Clashes }
import ./rules { finish_of }
import ./runs { cannot_overlap, listed_by_start }
import ./timetable { Run }

// Moves each marked run as late as it can go, from the last listed to the first. The runs are
// listed by start and then by step, before and after.
//
// Only the runs that have had their turn can be in one's way. Any other that it mustn't overlap has
// ended before it starts.
pub fn put_off_marked(
  plan: Plan,
  early: [Run],
  finish: Int,
  chains: Chains,
  clashes: Clashes,
) -> List<Run> {
  proved require clashes.are_of(plan), can_be_put_off(plan, early, finish, chains, clashes)
  claim rules.only_puts_off_marked(plan, early, result)
  claim every run in result { run.end <= finish }
  claim none_is_blocked(result, chains, clashes)
  claim marked_are_latest(plan, result, finish, chains, clashes)
  claim rules.is_listed_by_start(result)
  claim never panics

  // These have had their turn. The latest start comes first.
  var settled = List<Run>()
  for at, run in reverse early {
    invariant is_permutation(settled.map(each => each.step), early[at..].map(each => each.step))

    // Only marked runs have moved, and none past the finish.
    invariant every other in settled {
      other.end <= finish and any was in early { rules.is_same_or_put_off(plan, was, other) }
    }

    invariant every waiting in early[..at] { goes_before(waiting, settled, chains, clashes) }
    invariant none_is_blocked(settled, chains, clashes)
    invariant marked_are_latest(plan, settled, finish, chains, clashes)

    placed = if plan.steps[run.step].is_just_in_time {
      put_off(run, settled, finish, chains, clashes)
    } else {
      run
    }

    spec before = settled
    insert_by_start(edit settled, placed)
    prove early[at..].map(each => each.step) == [run.step] + early[at + 1..].map(each => each.step)
    proof more_runs_block_more(before, settled, finish, chains, clashes)
  }

  spec unlisted = settled
  listed = listed_by_start(settled)
  proof more_runs_block_more(unlisted, listed, finish, chains, clashes)
  listed
}

fn insert_by_start(edit settled: List<Run>, run: Run) {
  proved require is_latest_first(settled)
  claim is_latest_first(settled)
  claim is_permutation(settled, [run] + old settled)
  claim is_permutation(
    settled.map(each => each.step),
    [run.step] + (old settled).map(each => each.step),
  )

  settled.insert(settled.partition_point(other => other.start >= run.start), run)
}

// Goes back from the finish, to before each run that's in the way. The others come latest start
// first, so that never brings it up against one that it has already passed.
fn put_off(run: Run, others: [Run], finish: Int, chains: Chains, clashes: Clashes) -> Run {
  proved require 0 <= run.start < run.end <= finish
  proved require is_latest_first(others), goes_before(run, others, chains, clashes)
  claim result.step == run.step and result.worker == run.worker
  claim run.end <= result.end <= finish and result.end - result.start == run.end - run.start
  claim every other in others { not blocks(other, result, result.end, chains, clashes) }
  claim is_blocked_after(others, result, result.end, finish, chains, clashes)
  claim never panics

  duration = run.end - run.start
  var end = finish
  for at, other in others {
    // Nothing that it has passed blocks this end.
    invariant every past in others[..at] { not blocks(past, run, end, chains, clashes) }

    // Something blocks each later end.
    invariant is_blocked_after(others, run, end, finish, chains, clashes)

    if other.start >= end { continue }
    if chains.lead(run.step, other.step)
        or (end - duration < other.end and cannot_overlap(run, other, clashes)) {
      end = other.start
    }
  }

  Run { ..run, start: end - duration, end }
}
