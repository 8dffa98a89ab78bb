// How far each step could overrun without delaying the finish.

import ../chains { Chains }
import ./clashes { Clashes }
import ./timetable { Run }

// The runs have to be in the sequence that they were started. The list is by step.
pub fn slacks_of(
  runs: [Run],
  finish: Int,
  chains: Chains,
  clashes: Clashes,
  step_count: Size,
) -> List<Int> {
  var slacks = List.filled(step_count, 0)
  for at, run in reverse runs {
    var latest_end = finish
    for next in runs[at + 1..] {
      if waits_for(next, run, chains, clashes) {
        latest_end = min(latest_end, next.start + slacks[next.step])
      }
    }

    slacks[run.step] = latest_end - run.end
  }

  slacks
}

fn waits_for(later: Run, earlier: Run, chains: Chains, clashes: Clashes) -> Bool {
  (earlier.worker is not none and earlier.worker == later.worker)
    or clashes.has(earlier.step, later.step)
    or chains.lead(earlier.step, later.step)
}
