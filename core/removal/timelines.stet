// A working sequence, arranged by fact, from which steps are being removed. It shows what leaving a
// step out would do without running all the others.
//
// A step is known here by its place in the sequence, and the goal comes after the last.

import bitset { BitSet }
import ../numbered { NumberedPlan, NumberedStep, fact_of }

// A step needs or makes a condition. Either way, the condition holds just afterward. `slot` is
// where the step lists it.
pub data Touch { place: Size, condition: Size, is_need: Bool, slot: Size }

pub type Timelines {
  pub readonly plan: read NumberedPlan,
  pub readonly sequence: [Size],
  removed: BitSet = BitSet.new(),
  pinned: BitSet = BitSet.new(),
  // For each fact, the touches of the steps that are left, in order.
  touches: List<List<Touch>>,
  // For each place and each condition that its step makes, where that touch is among its fact's.
  spots: List<List<Size>>,
}
  claim @plan.is_well_formed(), @plan.are_steps(@sequence), @plan.fact_count() <= @touches.size
  claim every all in @touches { are_in_order(all, @sequence.size) }
  claim every all in @touches { have_slots(@plan, @sequence, all) }
  claim has_each_slot(@plan, @sequence, @spots)

spec fn are_in_order(touches: [Touch], last_place: Int) -> Bool {
  every later, touch in touches {
    touch.place <= last_place and every at in 0..later { touches[at].place <= touch.place }
  }
}

spec fn slot_count(plan: NumberedPlan, sequence: [Size], place: Int) -> Int {
  index = sequence.get(place) else return 0
  step = plan.steps.get(index) else return 0
  step.makes.size
}

spec fn have_slots(plan: NumberedPlan, sequence: [Size], touches: [Touch]) -> Bool {
  every touch in touches {
    touch.is_need or touch.slot < slot_count(plan, sequence, touch.place)
  }
}

spec fn has_each_slot(plan: NumberedPlan, sequence: [Size], spots: [List<Size>]) -> Bool {
  spots.size == sequence.size
    and every place, own in spots { own.size == slot_count(plan, sequence, place) }
}

pub fn Timelines.new(plan: NumberedPlan, sequence: [Size]) -> Timelines {
  proved require plan.is_well_formed(), plan.are_steps(sequence)
  claim result.sequence == sequence
  claim never panics

  var touches = List.filled(plan.fact_count(), List<Touch>())
  for place, index in sequence {
    add_touches(edit touches, place, plan.steps[index].needs, is_need: true)
    add_touches(edit touches, place, plan.steps[index].makes, is_need: false)
  }

  add_touches(edit touches, sequence.size, plan.goal, is_need: true)
  spots = sequence.map(index => List.filled(plan.steps[index].makes.size, Size(0)))
  var lines = Timelines { plan, sequence, touches, spots }
  for fact in 0..lines.touches.size { lines.note_spots(fact, from: 0) }
  lines.pin_steps()
  lines
}

fn add_touches(edit touches: [List<Touch>], place: Size, conditions: [Size], is_need: Bool) {
  proved require every condition in conditions { fact_of(condition) < touches.size }
  proved require every all in touches { are_in_order(all, place) }
  claim every all in touches { are_in_order(all, place) }
  claim every fact, all in touches {
    every touch in all {
      (old touches)[fact].has(touch)
        or (touch.place == place and touch.is_need == is_need and touch.slot < conditions.size)
    }
  }

  for slot, condition in conditions {
    touches[fact_of(condition)].push(Touch { place, condition, is_need, slot })
  }
}

fn Timelines.note_spots(edit self, fact: Size, from: Size) {
  proved require fact < @touches.size
  claim never panics

  all = @touches[fact]
  for at in from..all.size {
    Touch { place, is_need, slot, .. } = all[at]
    if not is_need { @spots[place][slot] = at }
  }
}

pub fn Timelines.step(self, place: Size) -> read NumberedStep {
  proved require place < @sequence.size
  claim @plan.are_conditions(result.needs), @plan.are_conditions(result.makes)
  claim never panics

  @plan.steps[@sequence[place]]
}

// The plan's index for each step that hasn't been removed.
pub fn Timelines.steps_left(self) -> BitSet {
  var left = BitSet.new()
  for place, index in @sequence {
    if not @removed.has(place) { left.add(index) }
  }

  left
}

// A bound for a loop that stops at the first pass to remove nothing, which shows that it ends. It
// never cuts one short, since no step could be left after this many passes.
pub fn Timelines.most_passes(self) -> Size { @sequence.size }

// The touches of a condition's fact by the steps before a place, and by those after it.
pub fn Timelines.around(self, condition: Size, place: Size) -> ([Touch], [Touch]) {
  proved require condition < @plan.start.size
  claim every touch in result.0 { touch.place < place }

  all = @touches[fact_of(condition)]
  from = all.partition_point(touch => touch.place < place)
  rest = all[from..]
  (all[..from], rest[rest.find_where(touch => touch.place > place) else rest.size..])
}

// The touches of a fact before and after a step makes one of its conditions. This is the inner loop
// of an attempt that spreads far, so it avoids the search that `around` makes.
pub fn Timelines.around_making(self, place: Size, slot: Size) -> ([Touch], [Touch]) {
  proved require place < @sequence.size, slot < @step(place).makes.size
  claim never panics

  condition = @step(place).makes[slot]
  (all, at) = (@touches[fact_of(condition)][..], @spots[place][slot])

  // A removed step's spots are out of date.
  if all.get(at)?.place == place { (all[..at], all[at + 1..]) } else { @around(condition, place) }
}

// Whether a condition holds after some of its fact's first touches. This adds the step that shows
// the answer to `seen`.
pub fn Timelines.holds_after(self, touches: [Touch], condition: Size, edit seen: BitSet) -> Bool {
  proved require condition < @plan.start.size

  previous = touches.last() else return @plan.start[condition]
  seen.add(previous.place)
  previous.condition == condition
}

// Whether this is the goal, or a step that no working part of the sequence can do without. An
// attempt to remove steps can give up as soon as it meets one. Not all such steps are known.
pub fn Timelines.is_pinned(self, place: Size) -> Bool {
  place >= @sequence.size or @pinned.has(place)
}

// Whether a step is still there, and isn't pinned.
pub fn Timelines.might_go(self, place: Size) -> Bool {
  not @removed.has(place) and not @is_pinned(place)
}

// Pins each step that has to be kept, or is the only one that could supply a pinned one. Removing
// steps can leave more of those.
pub fn Timelines.pin_steps(edit self) {
  claim @sequence == old @sequence
  claim never panics

  // A pinned step can pin its suppliers, and also the steps that put right what it spoils.
  for place in reverse 0..@sequence.size { @pin_if_needed(place) }
  for place in 0..@sequence.size { @pin_if_needed(place) }
}

fn Timelines.pin_if_needed(edit self, place: Size) {
  proved require place < @sequence.size

  if not @might_go(place) { return }
  step = @step(place)
  if step.must_keep or step.makes.any(condition => @alone_supplies(place, condition)) {
    @pinned.add(place)
  }
}

fn Timelines.alone_supplies(self, place: Size, condition: Size) -> Bool {
  proved require condition < @plan.start.size

  // Nothing earlier can supply it once a pinned step has needed or made its opposite.
  (before, after) = @around(condition, place)
  earlier = before.last_where(touch => touch.condition == condition or @is_pinned(touch.place))
  could_hold = if earlier is some(touch) {
    touch.condition == condition
  } else {
    @plan.start[condition]
  }

  if could_hold { return false }

  for touch in after {
    if not touch.is_need { break }
    if @is_pinned(touch.place) { return true }
  }

  false
}

// The steps that are left have to work by the time that the timelines are next read.
pub fn Timelines.remove(edit self, place: Size) {
  proved require place < @sequence.size
  claim @sequence == old @sequence
  claim never panics

  @removed.add(place)
  for condition in @step(place).needs + @step(place).makes {
    edit all = @touches[fact_of(condition)]
    from = all.partition_point(touch => touch.place < place)
    all.remove_range(from, from + all[from..].partition_point(touch => touch.place == place))
    @note_spots(fact_of(condition), from)
  }
}
