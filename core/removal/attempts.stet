// What the searches for detours and for repairs share. Each takes a step to be the last of some
// that can go together, and works back to find the others.

import bitset { BitSet }
import ./dead_ends { DeadEnds }
import ./timelines { Timelines }

pub type Attempt {
  pub readonly last: Size,
  // The steps that would go, each once, in the order that they were found.
  pub readonly places: List<Size>,
  // The same steps. A search may try to add each many times, and this is much quicker than a Set.
  members: BitSet,
  // The steps that were looked at. If the attempt fails, it will until one of them has gone.
  pub seen: BitSet,
}
  claim every place in @places { place <= @last }

// Returns the places of some steps that can go together and end with `last`, or none if it finds
// none. `complete` adds the earlier steps to an attempt, and says whether they can all go.
pub fn ending_with(
  last: Size,
  lines: Timelines,
  edit failed: DeadEnds<Size>,
  complete: fn(edit Attempt) -> Bool,
) -> List<Size>? {
  if not lines.might_go(last) or failed.has(last) { return none }
  var attempt = Attempt {
    last,
    places: [last],
    members: BitSet.of([last]),
    seen: BitSet.of([last]),
  }

  if not complete(edit attempt) {
    failed.add(last, attempt.seen)
    return none
  }

  failed.reopen(attempt.places)
  attempt.places
}

pub fn Attempt.has(self, place: Size) -> Bool { @members.has(place) }

pub fn Attempt.add(edit self, place: Size) {
  proved require place <= @last

  if @members.add(place) { @places.push(place) }
}
