// Finds the needless repairs in a working sequence: steps that only spoil things and then put them
// right. Unlike a detour, a repair may leave facts changed, so long as nothing wants them
// afterward.
//
// A repair may begin with several steps that have nothing to do with each other, so this starts
// from its last step and works back. Whatever that step put right must never have been spoiled, so
// the steps that spoiled it go too, along with those that then couldn't run.

import bitset { BitSet }
import ./dead_ends { DeadEnds }
import ./timelines { Timelines }
import ./worklist { Worklist }

// A search for a repair that ends with one step.
type Attempt {
  lines: read Timelines,
  // The steps of later repairs, which the timelines still have.
  left_out: read BitSet,
  last: Size,
  repair: Worklist,
  seen: BitSet,
}
  claim @last < @lines.sequence.size, every place in @repair.places { place <= @last }

// Removes some steps if any run of them can be left out, and returns their places. That the rest
// still work isn't proved. An attempt is known by the place of its last step.
pub fn remove_from(edit lines: Timelines, edit failed: DeadEnds<Size>) -> List<Size> {
  claim lines.sequence == old lines.sequence
  claim never panics

  var left_out = BitSet.new()
  for last in reverse 0..lines.sequence.size {
    invariant every place: Size {
      if left_out.has(place) { place < lines.sequence.size }
    }

    if not lines.might_go(last) or left_out.has(last) or failed.has(last) { continue }
    var attempt = Attempt {
      lines,
      left_out,
      last,
      repair: Worklist.of(last),
      seen: BitSet.of([last]),
    }

    if attempt.complete() {
      found = attempt.repair.places
      failed.reopen(found)
      for place in found { left_out.add(place) }
    } else {
      failed.add(last, attempt.seen)
    }
  }

  places = left_out.list()
  for place in places { lines.remove(place) }
  failed.reopen(places)
  places
}

// Adds the earlier steps that have to go with the last. Returns false if they can't go.
fn Attempt.complete(edit self) -> Bool {
  claim @last == old @last
  claim never panics

  // For each condition that the repair makes, the latest step that could be relied on for it, if
  // one has to be. Going on from there keeps the work in proportion to the repair.
  var makers = Map<Size, Size?>()
  for done in 0..=@last {
    invariant @last == old @last, are_up_to(makers, @last)

    place = @repair.places.get(done) else break
    if @lines.is_pinned(place) { return false }
    for slot, condition in @lines.step(place).makes {
      @add_users(place, slot)
      maker = makers.get_or_insert_by(condition, () => if @is_wanted(condition) {
        some(@last)
      } else {
        none
      })

      if maker is some(gone) and @repair.has(gone) {
        makers[condition] = @fall_back(condition, gone)
        if makers[condition] is none and not @lines.plan.start[condition] { return false }
      }
    }
  }

  true
}

spec fn are_up_to(makers: Map<Size, Size?>, last: Size) -> Bool {
  every _, maker in makers {
    if maker is some(place) { place <= last }
  }
}

// Adds the steps that need a condition, if the step at `origin` brought it about for them.
fn Attempt.add_users(edit self, origin: Size, slot: Size) {
  proved require origin <= @last, slot < @lines.step(origin).makes.size

  condition = @lines.step(origin).makes[slot]
  (before, after) = @lines.around_making(origin, slot)
  if @lines.holds_after(before, condition, edit @seen) { return }
  for touch in after {
    if touch.place >= @last { break }
    @seen.add(touch.place)
    if touch.condition != condition { break }
    if touch.is_need and not @left_out.has(touch.place) { @repair.add(touch.place) }
  }
}

// Whether a condition has to hold after the last step, for the rest of the sequence to work.
fn Attempt.is_wanted(edit self, condition: Size) -> Bool {
  proved require condition < @lines.plan.start.size

  (_, after) = @lines.around(condition, @last)
  next = after.first_where(touch => not @left_out.has(touch.place)) else return false
  @seen.add(next.place)
  next.is_need and next.condition == condition
}

// Goes back from just before `end` to a step that makes a condition and is staying, and adds each
// step on the way that sets its fact. Returns that step, or none if it gets to the start.
fn Attempt.fall_back(edit self, condition: Size, end: Size) -> Size? {
  proved require condition < @lines.plan.start.size, end <= @last
  claim if result is some(maker) { maker < end }

  (before, _) = @lines.around(condition, end)
  for touch in reverse before {
    if touch.is_need or @left_out.has(touch.place) or @repair.has(touch.place) { continue }
    @seen.add(touch.place)
    if touch.condition == condition { return touch.place }
    @repair.add(touch.place)
  }

  none
}
