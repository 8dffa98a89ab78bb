// Finds the needless repairs in a working sequence: steps that only spoil things and then put them
// right. Unlike a detour, a repair may leave facts changed, so long as nothing wants them
// afterward.
//
// A repair may begin with several steps that have nothing to do with each other, so this starts
// from its last step and works back. Whatever that step put right must never have been spoiled, so
// the steps that spoiled it go too, along with those that then couldn't run.

import bitset { BitSet }
import ./attempts { Attempt }
import ./dead_ends { DeadEnds }
import ./timelines { Timelines }

// Removes some steps if any run of them can be left out, and returns their places. That the rest
// still work isn't proved. An attempt is known by the place of its last step.
pub fn remove_from(edit lines: Timelines, edit failed: DeadEnds<Size>) -> List<Size> {
  claim lines.sequence == old lines.sequence
  claim never panics

  // The steps of the repairs found so far. The timelines still have them until the end of the pass.
  var left_out = BitSet.new()
  for last in reverse 0..lines.sequence.size {
    invariant every place: Size {
      if left_out.has(place) { place < lines.sequence.size }
    }

    if left_out.has(last) { continue }
    repair = attempts.ending_with(
      last,
      lines,
      edit failed,
      (edit attempt) => complete(edit attempt, lines, left_out),
    ) else continue
    for place in repair { left_out.add(place) }
  }

  places = left_out.list()
  for place in places { lines.remove(place) }
  failed.reopen(places)
  places
}

// Adds the earlier steps that have to go with the last. Returns false if they can't go.
fn complete(edit attempt: Attempt, lines: Timelines, left_out: BitSet) -> Bool {
  proved require attempt.last < lines.sequence.size
  claim attempt.last == old attempt.last
  claim never panics

  // For each condition that the repair makes, the latest step that could be relied on for it, if
  // one has to be. Going on from there keeps the work in proportion to the repair.
  var makers = Map<Size, Size?>()
  for done in 0..=attempt.last {
    invariant attempt.last == old attempt.last, are_up_to(makers, attempt.last)

    place = attempt.places.get(done) else break
    if lines.is_pinned(place) { return false }
    for slot, condition in lines.step(place).makes {
      add_users(edit attempt, lines, left_out, place, slot)
      maker = makers.get_or_insert_by(
        condition,
        () => if is_wanted(edit attempt, lines, left_out, condition) {
          some(attempt.last)
        } else {
          none
        },
      )

      if maker is some(gone) and attempt.has(gone) {
        makers[condition] = fall_back(edit attempt, lines, left_out, condition, gone)
        if makers[condition] is none and not lines.plan.start[condition] { return false }
      }
    }
  }

  true
}

spec fn are_up_to(makers: Map<Size, Size?>, last: Size) -> Bool {
  every _, maker in makers {
    if maker is some(place) { place <= last }
  }
}

// Adds the steps that need a condition, if the step at `origin` brought it about for them.
fn add_users(edit attempt: Attempt, lines: Timelines, left_out: BitSet, origin: Size, slot: Size) {
  proved require origin <= attempt.last < lines.sequence.size, slot < lines.step(origin).makes.size

  condition = lines.step(origin).makes[slot]
  (before, after) = lines.around_making(origin, slot)
  if lines.holds_after(before, condition, edit attempt.seen) { return }
  for touch in after {
    if touch.place >= attempt.last { break }
    attempt.seen.add(touch.place)
    if touch.condition != condition { break }
    if touch.is_need and not left_out.has(touch.place) { attempt.add(touch.place) }
  }
}

// Whether a condition has to hold after the last step, for the rest of the sequence to work.
fn is_wanted(edit attempt: Attempt, lines: Timelines, left_out: BitSet, condition: Size) -> Bool {
  proved require condition < lines.plan.start.size

  (_, after) = lines.around(condition, attempt.last)
  next = after.first_where(touch => not left_out.has(touch.place)) else return false
  attempt.seen.add(next.place)
  next.is_need and next.condition == condition
}

// Goes back from just before `end` to a step that makes a condition and is staying, and adds each
// step on the way that sets its fact. Returns that step, or none if it gets to the start.
fn fall_back(
  edit attempt: Attempt,
  lines: Timelines,
  left_out: BitSet,
  condition: Size,
  end: Size,
) -> Size? {
  proved require condition < lines.plan.start.size, end <= attempt.last
  claim if result is some(maker) { maker < end }

  (before, _) = lines.around(condition, end)
  for touch in reverse before {
    if touch.is_need or left_out.has(touch.place) or attempt.has(touch.place) { continue }
    attempt.seen.add(touch.place)
    if touch.condition == condition { return touch.place }
    attempt.add(touch.place)
  }

  none
}
