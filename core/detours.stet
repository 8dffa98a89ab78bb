// Finds the detours in a working sequence: steps that only spoil things and then put them right.
//
// A detour may begin with several steps that have nothing to do with each other, so this starts
// from its last step and works back. Whatever that step put right must never have been spoiled, so
// the steps that spoiled it go too, along with those that then couldn't run.

import ./timelines { Timelines, Touch }

// A pass from the end of a sequence to its start. The timelines still have the steps that it has
// left out.
type Pass { lines: read Timelines, left_out: Set<Size> = Set() }

// Removes some steps if any run of them can be left out. That the rest still work isn't proved.
pub fn remove_from(edit lines: Timelines) {
  claim lines.sequence == old lines.sequence
  claim never panics

  for place in places_in(lines) { lines.remove(place) }
}

fn places_in(lines: Timelines) -> Set<Size> {
  claim every place in result { place < lines.sequence.size }
  claim never panics

  var pass = Pass { lines }
  for last in reverse 0..lines.sequence.size {
    invariant every place in pass.left_out { place < lines.sequence.size }

    if not lines.might_go(last) or pass.left_out.has(last) { continue }
    detour = pass.detour_ending_at(last) else continue
    pass.left_out.add_all(detour)
  }

  pass.left_out
}

// The step at `last` and the earlier ones that have to go with it, or none if they can't go.
fn Pass.detour_ending_at(self, last: Size) -> Set<Size>? {
  proved require last < @lines.sequence.size
  claim if result is some(found) {
    every place in found { place <= last }
  }

  claim never panics

  // For each wanted condition, how far back its fact's touches have been ruled out. Going on from
  // there keeps the work in proportion to the detour.
  var detour = Set.of([last]), reached = Map<Size, Size>()
  for done in 0..=last {
    invariant every place in detour { place <= last }

    if done >= detour.size { break }
    place = detour.key_at(done)
    if @lines.pinned.has(place) { return none }
    for condition in @lines.step(place).makes {
      invariant every part in detour { part <= last }

      @add_users(condition, place, last, edit detour)
      if not @is_wanted(condition, last) { continue }
      reached[condition] = try @fall_back(condition, reached.get(condition) else last, edit detour)
    }
  }

  detour
}

// Adds the steps before `last` that need a condition, if the step at `origin` brought it about.
fn Pass.add_users(self, condition: Size, origin: Size, last: Size, edit detour: Set<Size>) {
  proved require condition < @lines.plan.start.size
  claim every place in detour { (old detour).has(place) or place < last }

  if @lines.holds_before(condition, origin) { return }
  for touch in @lines.after(condition, origin) {
    if touch.place >= last or touch.condition != condition { break }
    if touch.is_need and not @left_out.has(touch.place) { detour.add(touch.place) }
  }
}

// Whether a condition has to hold after a step, for the rest of the sequence to work.
fn Pass.is_wanted(self, condition: Size, place: Size) -> Bool {
  proved require condition < @lines.plan.start.size

  for touch in @lines.after(condition, place) {
    if not @left_out.has(touch.place) { return touch.is_need and touch.condition == condition }
  }

  false
}

// Goes back from just before `end` to a step that makes a condition and is staying, or else to the
// start, and adds each step on the way that sets its fact to the detour. Returns the end of what's
// left to go through, or none if the condition can't be had.
fn Pass.fall_back(self, condition: Size, end: Size, edit detour: Set<Size>) -> Size? {
  proved require condition < @lines.plan.start.size
  claim if result is some(left) { left <= end }
  claim every place in detour { (old detour).has(place) or place < end }

  for touch in reverse @lines.before(condition, end) {
    if touch.is_need or @left_out.has(touch.place) or detour.has(touch.place) { continue }
    if touch.condition == condition { return touch.place + 1 }
    detour.add(touch.place)
  }

  if @lines.plan.start[condition] { 0 } else { none }
}
