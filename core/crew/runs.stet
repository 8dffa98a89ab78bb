// What several phases of making a timetable need to know about its runs.

import ./clashes { Clashes }
import ./timetable { Run }

// Whether two runs share a worker, or their steps clash.
pub fn cannot_overlap(one: Run, other: Run, clashes: Clashes) -> Bool {
  (one.worker is not none and one.worker == other.worker) or clashes.has(one.step, other.step)
}

// A timetable is listed by start, and then by step.
pub fn listed_by_start(runs: [Run]) -> List<Run> { runs.sorted_by(run => (run.start, run.step)) }
