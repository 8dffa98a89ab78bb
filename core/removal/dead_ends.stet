// Attempts to remove steps that have failed. A long chain may take a pass for each of its steps, so
// an attempt isn't made again until one of the steps that it looked at has gone.

import bitset { BitSet }

pub type DeadEnds<Id: Key + Owned> { seen_by: Map<Id, BitSet> }

pub fn DeadEnds.new() -> DeadEnds<Id> { DeadEnds { seen_by: Map() } }

pub fn DeadEnds.has(self, attempt: Id) -> Bool { @seen_by.has(attempt) }

pub fn DeadEnds.add(edit self, take attempt: Id, take seen: BitSet) { @seen_by.put(attempt, seen) }

pub fn DeadEnds.reopen(edit self, gone: [Size]) {
  @seen_by.retain((_, seen) => not gone.any(place => seen.has(place)))
}
