// Finds the detours that were recorded: runs of steps that leave every fact as they found it, with
// any steps on other facts in between.

import bitset { BitSet }
import ../numbered { NumberedPlan }
import ./attempts { Attempt }
import ./dead_ends { DeadEnds }
import ./timelines { Timelines }

// For each place, the conditions that its step makes and that didn't already hold. Removing a
// detour doesn't alter any other step's.
type Changes = List<List<Size>>

// Once a detour has this many steps, as many of its facts are used to test whether it's hopeless.
const sample_size = 32

// The steps of a working sequence that are left when all its detours are out. Of two that
// overlap, the one that ends later goes. It isn't proved that the rest work, so the caller checks.
pub fn steps_left(plan: NumberedPlan, sequence: [Size]) -> BitSet {
  proved require plan.is_well_formed(), plan.are_steps(sequence)
  claim never panics

  var lines = Timelines.new(plan, sequence), failed = DeadEnds<Size>.new()
  var changes = changes_in(lines)
  for _ in 0..lines.most_passes() {
    if not remove_some(edit lines, edit changes, edit failed) { break }
  }

  lines.steps_left()
}

spec fn are_changes_for(lines: Timelines, changes: Changes) -> Bool {
  changes.size == lines.sequence.size and every made in changes {
    every condition in made { condition < lines.plan.start.size }
  }
}

fn changes_in(lines: Timelines) -> Changes {
  claim are_changes_for(lines, result)
  claim never panics

  var changes: Changes = [], holds = copy lines.plan.start
  for place in 0..lines.sequence.size {
    step = lines.step(place)
    changes.push(step.makes.filter(condition => not holds[condition]))
    step.apply(edit holds)
  }

  changes
}

fn remove_some(edit lines: Timelines, edit changes: Changes, edit failed: DeadEnds<Size>) -> Bool {
  proved require are_changes_for(lines, changes)
  claim are_changes_for(lines, changes)
  claim never panics

  var has_removed = false
  for last in reverse 0..lines.sequence.size {
    detour = attempts.ending_with(
      last,
      lines,
      edit failed,
      (edit attempt) => complete(edit attempt, lines, edit changes),
    ) else continue
    for place in detour { lines.remove(place) }
    has_removed = true
  }

  has_removed
}

// Adds the earlier steps that the detour has to have. Returns false if there's no such detour.
fn complete(edit attempt: Attempt, lines: Timelines, edit changes: Changes) -> Bool {
  proved require attempt.last < lines.sequence.size, are_changes_for(lines, changes)
  claim attempt.last == old attempt.last, are_changes_for(lines, changes)
  claim never panics

  // For each condition that the detour brings about, the place from which it has every step that
  // touches that fact.
  var reached = Map<Size, Size>()
  for done in 0..=attempt.last {
    invariant attempt.last == old attempt.last,
      are_changes_for(lines, changes),
      has_reached(attempt, lines, reached)

    place = attempt.places.get(done) else break
    if done == sample_size
        and not were_ever_as_they_end(
          edit attempt,
          lines,
          reached.keys().first_items(sample_size),
        ) {
      return false
    }

    for at in 0..changes[place].size {
      condition = changes[place][at]
      end = reached.get(condition) else (attempt.last + 1)
      if end <= place { continue }
      reached[condition] = take_in(edit attempt, lines, condition, place, end) else {
        // Thousands of attempts may reach one large step, and they tend to fail at the same fact.
        changes[place].swap(0, at)
        return false
      }
    }
  }

  true
}

spec fn has_reached(attempt: Attempt, lines: Timelines, reached: Map<Size, Size>) -> Bool {
  every condition, end in reached {
    condition < lines.plan.start.size and end <= attempt.last + 1
  }
}

// Adds the steps before `end` that touch a condition's fact, from when it was last as it ends
// before a change at `place`. Returns how far back that is, or none if it never was or one has to
// stay.
fn take_in(
  edit attempt: Attempt,
  lines: Timelines,
  condition: Size,
  place: Size,
  end: Size,
) -> Size? {
  proved require condition < lines.plan.start.size, end <= attempt.last + 1
  claim if result is some(first) { first <= place }

  first = try last_as_it_ends(edit attempt, lines, condition, place)
  (before, _) = lines.around(condition, end)
  for touch in reverse before {
    if touch.place < first { break }
    if lines.is_pinned(touch.place) { return none }
    attempt.seen.add(touch.place)
    attempt.add(touch.place)
  }

  first
}

// The latest place, up to `end`, that finds a condition's fact as the detour's last step leaves it.
fn last_as_it_ends(edit attempt: Attempt, lines: Timelines, condition: Size, end: Size) -> Size? {
  proved require condition < lines.plan.start.size
  claim if result is some(place) { place <= end }

  holds =
    lines.holds_after(lines.around(condition, attempt.last + 1).0, condition, edit attempt.seen)
  var place = end
  for touch in reverse lines.around(condition, end).0 {
    attempt.seen.add(touch.place)
    if (touch.condition == condition) == holds { return place }
    place = touch.place
  }

  if lines.plan.start[condition] == holds { place } else { none }
}

// Whether some step finds all these conditions' facts as the last one leaves them. In a tangled
// plan they seldom are, and without this test each attempt would take in every earlier step.
fn were_ever_as_they_end(edit attempt: Attempt, lines: Timelines, conditions: [Size]) -> Bool {
  proved require every condition in conditions { condition < lines.plan.start.size }

  var place = attempt.last
  loop {
    decreases place

    tried = place
    for condition in conditions {
      place = last_as_it_ends(edit attempt, lines, condition, place) else return false
    }

    if place == tried { return true }
  }
}
