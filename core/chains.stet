// Which steps a loosened plan's orderings put before which, worked out afresh for the audit.

import bitset { BitSet }
import ./loose_plan { LoosePlan, place }
import ./promises { leads }

// For each step, those from which a chain of orderings leads to it.
pub type Chains { earlier: List<BitSet> }

// Returns none unless the orderings are listed as promised, which lets one pass find every chain.
pub fn Chains.of(loose: LoosePlan, step_count: Size) -> Chains? {
  proved require every index in loose.kept { 0 <= index < step_count }
  claim (result is not none) == promises.has_listed_orderings(loose)
  claim if result is some(chains) { chains.are_of(loose) }

  if not has_listed_orderings(loose) { return none }
  var earlier = List.filled(step_count, BitSet.new())
  for done, ordering in loose.orderings {
    invariant every to in 0..step_count {
      every from: Int {
        earlier[to].has(from) == leads_by_first(loose, done, from, to)
      }
    }

    proof chains_are_found_in_time(loose, done)
    var gained = copy earlier[ordering.before]
    gained.add(ordering.before)
    earlier[ordering.after].add_all(gained)
  }

  Chains { earlier }
}

pub fn Chains.lead(self, from: Int, to: Int) -> Bool {
  @earlier.get(to) is some(steps) and steps.has(from)
}

pub spec fn Chains.are_of(self, loose: LoosePlan) -> Bool {
  every from: Int {
    every to: Int { @lead(from, to) == leads(loose, from, to) }
  }
}

fn has_listed_orderings(loose: LoosePlan) -> Bool {
  claim result == promises.has_listed_orderings(loose)

  var reached = 0
  for done, ordering in loose.orderings {
    invariant reached
      == if done == 0 { 0 } else { place(loose.kept, loose.orderings[done - 1].after) }

    before = loose.kept.find(ordering.before) else return false
    after = loose.kept.find(ordering.after) else return false
    if after <= before or after < reached { return false }
    reached = after
  }

  true
}

// Whether there's a chain whose last ordering is among the first `count` that are listed.
spec fn leads_by_first(loose: LoosePlan, count: Int, from: Int, to: Int) -> Bool {
  any at, ordering in loose.orderings {
    at < count
      and ordering.after == to
      and (ordering.before == from or leads(loose, from, ordering.before))
  }
}

// All the orderings that lead to a step are listed before any that leads from it.
proof fn chains_are_found_in_time(loose: LoosePlan, done: Int) {
  require promises.has_listed_orderings(loose), 0 <= done < loose.orderings.size

  spec step = loose.orderings[done].before
  claim every from: Int {
    leads_by_first(loose, done, from, step) == leads(loose, from, step)
  }
}
