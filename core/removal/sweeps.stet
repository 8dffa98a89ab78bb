// Goes through a working sequence, and tries to leave out each step in turn. Needless repairs are
// taken out after each such sweep.

import bitset { BitSet }
import ../numbered { NumberedPlan, fact_of }
import ./dead_ends { DeadEnds }
import ./repairs
import ./timelines { Timelines }

pub type Direction = forward | backward

// What leaving some steps out does to the later ones.
type Fallout {
  // The steps that can't run.
  stuck: BitSet = BitSet.new(),
  // For a fact, the next step that will set it, and find it with another value than before.
  surprised: Map<Size, Size> = Map(),
  seen: BitSet,
}

// The first two parts of one step's fallout. An attempt is known by these, so that thousands of
// steps which supply one large step don't each have to go through it.
type Loss = (List<Size>, List<(Size, Size)>)

// Sweeps until a whole pass removes nothing, and returns the steps that are left. It isn't proved
// that those work, so the caller checks.
pub fn steps_left(direction: Direction, plan: NumberedPlan, sequence: [Size]) -> BitSet {
  proved require plan.is_well_formed(), plan.are_steps(sequence)
  claim never panics

  var lines = Timelines.new(plan, sequence)
  var failed_sweeps = DeadEnds<Loss>.new(), failed_repairs = DeadEnds<Size>.new()
  for _ in 0..lines.most_passes() {
    swept = sweep(direction, edit lines, edit failed_sweeps)
    failed_repairs.reopen(swept)
    lines.pin_steps()

    // Don't wait for the sweeps to settle, since each may only take one step off a long repair.
    bypassed = repairs.remove_from(edit lines, edit failed_repairs)
    failed_sweeps.reopen(bypassed)
    if swept.is_empty() and bypassed.is_empty() { break }
  }

  lines.steps_left()
}

// Returns the places of the steps that it removes.
fn sweep(direction: Direction, edit lines: Timelines, edit failed: DeadEnds<Loss>) -> List<Size> {
  claim lines.sequence == old lines.sequence
  claim never panics

  size = lines.sequence.size
  var removed = List<Size>()
  for done in 0..size {
    place = match direction {
      :forward => done
      :backward => size - 1 - done
    }

    if not lines.might_go(place) { continue }
    lost = lost_with(lines, place, edit failed) else continue
    for part in lost { lines.remove(part) }
    failed.reopen(lost)
    removed += lost
  }

  removed
}

// A step, and those that can't run without it. Returns none if that would miss the goal, or lose a
// step that has to be kept.
fn lost_with(lines: Timelines, first: Size, edit failed: DeadEnds<Loss>) -> List<Size>? {
  proved require first < lines.sequence.size
  claim if result is some(lost) {
    every place in lost { place < lines.sequence.size }
  }

  claim never panics

  var fallout = Fallout { seen: BitSet.of([first]) }
  if not fallout.add(lines, first) { return none }
  loss = (fallout.stuck.list(), fallout.surprised.map((fact, place) => (fact, place)))
  if failed.has(loss) { return none }

  var lost: List<Size> = [first], place = first
  while fallout.stuck.first_from(place + 1) is some(next) {
    decreases lines.sequence.size - place

    place = next
    lost.push(place)
    if not fallout.add(lines, place) {
      failed.add(loss, fallout.seen)
      return none
    }
  }

  lost
}

// Leaves out one more step, after those that are already out. Returns false if that stops a pinned
// step or the goal.
fn Fallout.add(edit self, lines: Timelines, place: Size) -> Bool {
  proved require place < lines.sequence.size, @is_within(lines)
  claim @is_within(lines)
  claim never panics

  for slot, condition in lines.step(place).makes {
    fact = fact_of(condition)
    (before, after) = lines.around_making(place, slot)
    holds_anyway =
      lines.holds_after(before, condition, edit @seen) != (@surprised.get(fact) == place)
    if holds_anyway { continue }
    for touch in after {
      @seen.add(touch.place)
      if not touch.is_need {
        @surprised[fact] = touch.place
        break
      }

      if lines.is_pinned(touch.place) { return false }
      @stuck.add(touch.place)
    }
  }

  true
}

spec fn Fallout.is_within(self, lines: Timelines) -> Bool {
  every place: Int {
    if @stuck.has(place) { place < lines.sequence.size }
  }
}
