// Who does which step when. A step is known by its index in the plan, and workers count from 0 too.

import ../plan { Condition, on_one_line }

pub const max_duration = 1_000_000_000

// The other step of a clash, and the first fact in byte order that they clash over.
pub data Clash { step: Int, fact: Text }

// Why a step doesn't start sooner. With `just_in_time`, it's marked and was put off. Otherwise
// another step ended just as it started, which it's ordered after, or else clashes with, or else
// shares a worker with. That's the lowest-numbered such step.
pub type Holdup = follows(Int) | clashes(Clash) | worker_busy(Int) | just_in_time

// When one kept step runs. An unattended step has no worker.
pub data Slot {
  step: Int,
  name: Text,
  start: Int,
  end: Int,
  worker: Int?,
  // The most that this step alone could overrun without delaying the finish. The others would wait
  // as needed, to keep the orderings, each worker's sequence, and that of any two that clash.
  slack: Int,
  // This is none if it starts at 0, or if what held it up has been put off and no other step fits.
  held_up_by: Holdup?,
}

pub data Timetable {
  // There's one for each kept step. They're listed by start, and then by step.
  slots: List<Slot>,
  finish: Int,
  // No timetable that keeps the orderings with this crew finishes earlier.
  lower_bound: Int,
  // How many of the crew got a step.
  workers_used: Int,
  crew: Int,
}

// In text, steps and workers count from 1.
Timetable is Shown {
  fn text(self) -> Text {
    var text =
      "Finish: {@finish}. Lower bound: {@lower_bound}. Workers used: {@workers_used} of {@crew}."
    for slot in @slots { text.add("\n{slot}") }
    text
  }
}

Slot is Shown {
  fn text(self) -> Text {
    who = if @worker is some(worker) { "worker {worker + 1}" } else { "unattended" }
    why = if @held_up_by is some(holdup) { ", {holdup}" } else { "" }
    "{@start}-{@end} {who}: #{@step + 1} {on_one_line(@name)} (slack {@slack}{why})"
  }
}

Holdup is Shown {
  fn text(self) -> Text {
    match self {
      :follows(step) => "follows #{step + 1}"
      :clashes(Clash { step, fact }) => "clashes with #{step + 1} over {Condition { fact }}"
      :worker_busy(step) => "worker busy with #{step + 1}"
      :just_in_time => "just in time"
    }
  }
}

// The kept step at this index has a duration that's out of range.
pub data BadDuration { index: Int, name: Text, duration: Int }

// Why there's no timetable. `wrong_result` means that the loosened result doesn't keep its promises
// for the plan that came with it.
pub type TimetableRefusal = no_crew | wrong_result | bad_duration(BadDuration)

TimetableRefusal is Shown {
  fn text(self) -> Text {
    match self {
      :no_crew => "a crew needs at least one worker"
      :wrong_result => "the loosened result doesn't keep its promises for this plan"
      :bad_duration(step) => "step {step.index + 1} ({on_one_line(step.name)}) has a duration of {step.duration}, which isn't from 1 to {max_duration}"
    }
  }
}

// The part of a slot that says when a step runs, and who does it.
pub data Run { step: Int, start: Int, end: Int, worker: Int? }
