// Attempts to remove steps that have failed. A long chain may take a pass for each of its steps, so
// an attempt isn't made again until one of the steps that it looked at has gone.

import bitset { BitSet }

pub type DeadEnds<Attempt: Key + Owned> { seen_by: Map<Attempt, BitSet> }

pub fn DeadEnds.new() -> DeadEnds<Attempt> { DeadEnds { seen_by: Map() } }

pub fn DeadEnds.has(self, attempt: Attempt) -> Bool { @seen_by.has(attempt) }

pub fn DeadEnds.add(edit self, take attempt: Attempt, take seen: BitSet) {
  @seen_by.put(attempt, seen)
}

pub fn DeadEnds.reopen(edit self, gone: [Size]) {
  @seen_by.retain((_, seen) => not gone.any(place => seen.has(place)))
}
