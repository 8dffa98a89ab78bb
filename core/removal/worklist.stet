// The places of some steps, each once, in the order that they were found. A search may try to add
// each one many times, and this is much quicker at that than a Set.

import bitset { BitSet }

pub type Worklist { pub readonly places: List<Size>, members: BitSet }

pub fn Worklist.of(first: Size) -> Worklist {
  Worklist { places: [first], members: BitSet.of([first]) }
}

pub fn Worklist.has(self, place: Size) -> Bool { @members.has(place) }

pub fn Worklist.add(edit self, place: Size) {
  if @members.add(place) { @places.push(place) }
}
