// How far each step could overrun without delaying the finish.

part proofs/slack

import ../chains { Chains }
import ../loose_plan { LoosePlan }
import ../plan { Plan }
import ./clashes { Clashes }
import ./rules { finish_of }
import ./runs { cannot_overlap }
import ./timetable { Run }

// Returns the slack of each run. They have to be listed by start.
pub fn slacks_of(runs: [Run], finish: Int, chains: Chains, clashes: Clashes) -> List<Int> {
  proved require are_in_time(runs, finish, chains, clashes)
  claim are_tight(runs, finish, chains, clashes, result, 0)
  claim never panics

  var slacks = List.filled(runs.size, 0)
  for at, run in reverse runs {
    // Only later runs wait for this one, and their slacks are already known.
    invariant are_tight(runs, finish, chains, clashes, slacks, at)

    var latest_end = finish
    for next in at + 1..runs.size {
      invariant is_latest_end(runs, finish, chains, clashes, slacks, at, next, latest_end)

      if is_tied(run, runs[next], chains, clashes) {
        latest_end = min(latest_end, runs[next].start + slacks[next])
      }
    }

    slacks[at] = latest_end - run.end
  }

  slacks
}

// Whether a later run would have to wait for an earlier one.
fn is_tied(earlier: Run, later: Run, chains: Chains, clashes: Clashes) -> Bool {
  cannot_overlap(earlier, later, clashes) or chains.lead(earlier.step, later.step)
}
