// A strict partial order on the numbers below some size, which a search can add to and roll back.
// It stores every pair that's implied, as a matrix of bits, so comparing two nodes is one lookup.

import bitset { BitSet }

pub type Order {
  pub readonly size: Size,
  // The number of pairs that are ordered, directly or through other nodes.
  pub readonly pairs: Int = 0,
  pub readonly row_words: Size,
  // Row n has a bit for each node that precedes n.
  words: List<u64>,
  // Each word that `add` has changed, with the value that it had.
  trail: List<(Size, u64)> = [],
}

// A state that an order can be rolled back to.
pub type Mark { trail_size: Size, pairs: Int }

// The least order that puts all of `direct[n]` before n. `sequence` has to list every node after
// those that go before it.
pub fn Order.of(direct: [BitSet], sequence: [Size]) -> Order {
  size = direct.size
  row_words = size.ceil_div(64)
  var order = Order { size, row_words, words: List.filled(size * row_words, u64(0)) }
  for node in sequence {
    // Later nodes tend to imply the earlier ones, which can then be skipped.
    for first in reverse direct[node].list() {
      if not order.precedes(first, node) { order.extend_row(node, first) }
    }

    order.trail.clear()
  }

  order
}

pub fn Order.precedes(self, first: Size, second: Size) -> Bool {
  (@words[second * @row_words + first / 64] & bit(first)) != 0
}

// Puts `first` before `second`, along with all that follows from that.
pub fn Order.add(edit self, first: Size, second: Size) {
  require first != second, not @precedes(second, first)

  if @precedes(first, second) { return }
  for node in 0..@size {
    if @is_affected(node, first, second) { @extend_row(node, first) }
  }
}

// The number of pairs that `add` would add, or none if it would make a cycle.
pub fn Order.cost(self, first: Size, second: Size) -> Int? {
  if first == second or @precedes(second, first) { return none }
  if @precedes(first, second) { return 0 }

  var pairs = 0
  for node in 0..@size {
    if not @is_affected(node, first, second) { continue }
    for column in 0..@row_words { pairs += @missing_bits(node, first, column).count_ones() }
  }

  pairs
}

pub fn Order.mark(self) -> Mark { Mark { trail_size: @trail.size, pairs: @pairs } }

// Undoes each `add` since the mark was made.
pub fn Order.roll_back(edit self, mark: Mark) {
  for (at, word) in reverse @trail[mark.trail_size..] { @words[at] = word }
  @trail.truncate(mark.trail_size)
  @pairs = mark.pairs
}

// Lists every node after all of those that precede it.
pub fn Order.sequence(self) -> List<Size> {
  counts = List.filled_by(@size, node => @row(node).sum(word => word.count_ones()))
  List.filled_by(@size, node => Size(node)).sorted_by(node => counts[node])
}

// For each node, those that precede it with no other in between, in rising order.
pub fn Order.immediate_predecessors(self) -> List<List<Size>> {
  List.filled_by(@size, node => {
    var nearest = BitSet.of_words(copy @row(node))
    for first in reverse nearest.list() {
      if nearest.has(first) { nearest.remove_all(BitSet.of_words(copy @row(first))) }
    }

    nearest.list()
  })
}

fn Order.row(self, node: Size) -> [u64] { @words[node * @row_words..(node + 1) * @row_words] }

// Whether putting `first` before `second` would change a node's row.
fn Order.is_affected(self, node: Size, first: Size, second: Size) -> Bool {
  (node == second or @precedes(second, node)) and not @precedes(first, node)
}

// Puts `first`, and all that precedes it, in a node's row.
fn Order.extend_row(edit self, node: Size, first: Size) {
  for column in 0..@row_words {
    missing = @missing_bits(node, first, column)
    if missing == 0 { continue }
    at = node * @row_words + column
    @trail.push((at, @words[at]))
    @words[at] |= missing
    @pairs += missing.count_ones()
  }
}

fn Order.missing_bits(self, node: Size, first: Size, column: Size) -> u64 {
  own_bit = if column == first / 64 { bit(first) } else { 0 }
  (@words[first * @row_words + column] | own_bit) & ~@words[node * @row_words + column]
}

fn bit(node: Size) -> u64 { u64(1) << (node % 64) }
