// Which steps a loosened plan's orderings put before which, worked out from the result alone. The
// audit and the making of a timetable both rely on it.

import bitset { BitSet }
import ./loose_plan { LoosePlan, Places, place }
import ./promises { leads }

// For each step, those from which a chain of orderings leads to it.
pub type Chains { earlier: List<BitSet> }

// Returns none unless the orderings are listed as promised, which lets one pass find every chain.
pub fn Chains.of(loose: LoosePlan, step_count: Size) -> Chains? {
  proved require every index in loose.kept { 0 <= index < step_count }
  claim (result is not none) == promises.has_listed_orderings(loose)
  claim if result is some(chains) { chains.are_of(loose) }

  if not has_listed_orderings(loose) { return none }
  var earlier = List.filled(step_count, BitSet.new())
  for done, ordering in loose.orderings {
    invariant every to in 0..step_count {
      every from: Int {
        earlier[to].has(from) == leads_by_first(loose, done, from, to)
      }
    }

    proof chains_are_found_in_time(loose, done)
    var gained = copy earlier[ordering.before]
    gained.add(ordering.before)
    earlier[ordering.after].add_all(gained)
  }

  Chains { earlier }
}

pub fn Chains.lead(self, from: Int, to: Int) -> Bool {
  @earlier.get(to) is some(steps) and steps.has(from)
}

pub spec fn Chains.are_apart(self, one: Int, other: Int) -> Bool {
  one != other and not @lead(one, other) and not @lead(other, one)
}

pub spec fn Chains.are_of(self, loose: LoosePlan) -> Bool {
  every from: Int {
    every to: Int { @lead(from, to) == leads(loose, from, to) }
  }
}

// Steps with no chain from one to another. A new one is compared with them all at once.
pub type Unordered { steps: BitSet, earlier: BitSet }

pub fn Unordered.new() -> Unordered { Unordered { steps: BitSet.new(), earlier: BitSet.new() } }

pub spec fn Unordered.has(self, step: Int) -> Bool { @steps.has(step) }

pub spec fn Unordered.goes_by(self, chains: Chains) -> Bool {
  every from: Int {
    @earlier.has(from) == any to: Int { @has(to) and chains.lead(from, to) }
  }
}

// Returns false unless the step is apart from all of these.
pub fn Unordered.add(edit self, step: Size, chains: Chains) -> Bool {
  proved require @goes_by(chains)
  claim result == every other: Int {
    if (old self).has(other) { chains.are_apart(other, step) }
  }

  claim if result {
    @goes_by(chains)
      and every other: Int { @has(other) == ((old self).has(other) or other == step) }
  }

  if @steps.has(step) or @earlier.has(step) { return false }
  if chains.earlier.get(step) is some(earlier) {
    if earlier.has_any(@steps) { return false }
    @earlier.add_all(earlier)
  }

  @steps.add(step)
  true
}

fn has_listed_orderings(loose: LoosePlan) -> Bool {
  claim result == promises.has_listed_orderings(loose)

  places = Places.of(loose.kept)
  var reached = 0
  for done, ordering in loose.orderings {
    invariant reached
      == if done == 0 { 0 } else { place(loose.kept, loose.orderings[done - 1].after) }

    (before, after) = (places.get(ordering.before), places.get(ordering.after))
    if not (before < after < loose.kept.size) or after < reached { return false }
    reached = after
  }

  true
}

// Whether there's a chain whose last ordering is among the first `count` that are listed.
spec fn leads_by_first(loose: LoosePlan, count: Int, from: Int, to: Int) -> Bool {
  any at, ordering in loose.orderings {
    at < count
      and ordering.after == to
      and (ordering.before == from or leads(loose, from, ordering.before))
  }
}

// All the orderings that lead to a step are listed before any that leads from it.
proof fn chains_are_found_in_time(loose: LoosePlan, done: Int) {
  require promises.has_listed_orderings(loose), 0 <= done < loose.orderings.size

  spec step = loose.orderings[done].before
  claim every from: Int {
    leads_by_first(loose, done, from, step) == leads(loose, from, step)
  }
}
