// Goes through a working sequence, and tries to leave out each step in turn.

import bitset { BitSet }
import ./detours
import ./numbered { NumberedPlan }
import ./timelines { Timelines }

pub type Direction = forward | backward

// Sweeps until a whole pass removes nothing, and returns the steps that are left. It isn't proved
// that those work, so the caller checks.
pub fn steps_left(direction: Direction, plan: NumberedPlan, sequence: [Size]) -> BitSet {
  proved require plan.is_well_formed(), plan.are_steps(sequence)
  claim never panics

  var lines = Timelines.new(plan, sequence)
  for _ in sequence {
    invariant lines.sequence == sequence

    count = lines.removed.count()
    sweep(direction, edit lines)
    lines.pin_steps()

    // Don't wait for the sweeps to settle, since each may only take one step off a long detour.
    detours.remove_from(edit lines)
    if lines.removed.count() == count { break }
  }

  var left = BitSet.new()
  for place, index in sequence {
    if not lines.removed.has(place) { left.add(index) }
  }

  left
}

fn sweep(direction: Direction, edit lines: Timelines) {
  claim lines.sequence == old lines.sequence
  claim never panics

  size = lines.sequence.size
  for done in 0..size {
    place = match direction {
      :forward => done
      :backward => size - 1 - done
    }

    if not lines.might_go(place) { continue }
    lost = lost_with(lines, place) else continue
    for part in lost { lines.remove(part) }
  }
}

// A step, and those that can't run without it. Returns none if that would miss the goal, or lose a
// step that has to be kept.
fn lost_with(lines: Timelines, first: Size) -> List<Size>? {
  claim if result is some(lost) {
    every place in lost { place < lines.sequence.size }
  }

  claim never panics

  var lost = List<Size>(), to_visit = BitSet.of([first]), place = first

  // Each step that's going to set a fact, and will find that it has the other value than before.
  var surprised = Set<(Size, Size)>()
  while place < lines.sequence.size {
    decreases lines.sequence.size - place

    lost.push(place)
    for condition in lines.step(place).makes {
      fact: Size = condition / 2
      holds_anyway = lines.holds_before(condition, place) != surprised.has((place, fact))
      if holds_anyway { continue }
      for touch in lines.after(condition, place) {
        if not touch.is_need {
          surprised.add((touch.place, fact))
          break
        }

        if lines.pinned.has(touch.place) { return none }
        to_visit.add(touch.place)
      }
    }

    place = to_visit.first_from(place + 1) else break
  }

  lost
}
