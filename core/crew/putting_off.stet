// The rule for putting off the steps that are marked as just in time.

import ../chains { Chains }
import ../plan { Plan }
import ./clashes { Clashes }
import ./timetable { Run }

// Moves each marked run as late as it can go, from the last listed to the first. The runs are
// listed by start and then by step, before and after.
//
// Only the runs that have had their turn can be in one's way. Any other that it mustn't overlap has
// ended before it starts.
pub fn put_off_marked(
  plan: Plan,
  early: [Run],
  finish: Int,
  chains: Chains,
  clashes: Clashes,
) -> List<Run> {
  // These have had their turn. The latest start comes first.
  var settled = List<Run>()
  for run in reverse early {
    placed = if plan.steps[run.step].is_just_in_time {
      put_off(run, settled, finish, chains, clashes)
    } else {
      run
    }

    settled.insert(settled.partition_point(other => other.start >= placed.start), placed)
  }

  settled.sorted_by(run => (run.start, run.step))
}

// Goes back from the finish, to before each run that's in the way. The others come latest start
// first, so that never brings it up against one that it has already passed.
fn put_off(run: Run, others: [Run], finish: Int, chains: Chains, clashes: Clashes) -> Run {
  duration = run.end - run.start
  var end = finish
  for other in others {
    if other.start >= end { continue }
    if chains.lead(run.step, other.step)
        or (end - duration < other.end and cannot_overlap(run, other, clashes)) {
      end = other.start
    }
  }

  Run { ..run, start: end - duration, end }
}

fn cannot_overlap(one: Run, other: Run, clashes: Clashes) -> Bool {
  (one.worker is not none and one.worker == other.worker) or clashes.has(one.step, other.step)
}
