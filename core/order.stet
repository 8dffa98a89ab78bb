// A strict partial order on the numbers below some size, which a search can add to and roll back.
// It stores every pair that's implied, as a matrix of bits, so comparing two nodes is one lookup.

part proofs/order

import bitset { BitSet }

// A larger order's matrix wouldn't fit in a list.
pub const max_size = 1 << 27

pub type Order {
  pub readonly size: Size,
  // The number of pairs that are ordered, directly or through other nodes.
  pub readonly pairs: Int = 0,
  pub readonly row_words: Size,
  // Row n has a bit for each node that precedes n.
  words: List<u64>,
  // Each word that `add` has changed, with the value that it had.
  trail: List<(Size, u64)> = [],
}
  claim @has_its_shape()
  claim 0 <= @pairs <= max_size * max_size

// Whether one node precedes another. The claims below are written in these terms.
pub spec fn Order.has(self, first: Int, second: Int) -> Bool {
  opaque

  claim if result { 0 <= first < @size and 0 <= second < @size }

  0 <= first < @size and 0 <= second < @size and @has_bit_at(first, second)
}

pub spec fn Order.is_strict(self) -> Bool {
  (every node in 0..@size { not @has(node, node) }) and every first in 0..@size {
    every second in 0..@size {
      every third in 0..@size {
        if @has(first, second) and @has(second, third) { @has(first, third) }
      }
    }
  }
}

// Whether one node precedes another, with no other in between.
pub spec fn Order.is_direct(self, first: Int, second: Int) -> Bool {
  @has(first, second) and every via in 0..@size { not (@has(first, via) and @has(via, second)) }
}

// How many nodes precede this one.
pub spec fn Order.rank(self, node: Int) -> Int {
  claim 0 <= result <= @size

  range_list(0, @size).count(first => @has(first, node))
}

// Whether this order can be rolled back to an earlier one.
pub spec fn Order.grew_from(self, earlier: Order) -> Bool {
  opaque

  claim if self == earlier { result }
  claim if result {
    @size == earlier.size and (@pairs > earlier.pairs or self == earlier)
  }

  @size == earlier.size
    and (@pairs > earlier.pairs or self == earlier)
    and earlier.trail.is_prefix_of(@trail)
    and undone(@words, @trail, earlier.trail.size) == earlier.words
}

// A state that an order can be rolled back to.
pub type Mark { trail_size: Size, pairs: Int, pub readonly order: ProofOnly<Order> }
  claim @trail_size == @order.trail.size, @pairs == @order.pairs

// The least order that puts all of `direct[n]` before n. `sequence` has to list every node after
// those that go before it.
pub fn Order.of(direct: [BitSet], sequence: [Size]) -> Order {
  proved require direct.size <= max_size, lists_each_node(sequence, direct.size)
  proved require every at, node in sequence {
    every first: Size {
      if direct[node].has(first) { sequence[..at].has(first) }
    }
  }

  claim result.size == direct.size, result.is_strict()
  claim every second in 0..direct.size {
    every first in 0..direct.size {
      (if direct[second].has(first) { result.has(first, second) })
        and if result.is_direct(first, second) { direct[second].has(first) }
    }
  }

  claim never panics

  size = direct.size
  row_words = size.ceil_div(64)
  var order = Order { size, row_words, words: List.filled(size * row_words, u64(0)) }
  for at, node in sequence {
    invariant order.size == size, order.is_strict()
    invariant every second in 0..size {
      every first in 0..size {
        if order.has(first, second) { sequence[..at].has(first) and sequence[..at].has(second) }
      }
    }

    invariant every second in sequence[..at] {
      every first in 0..size {
        if direct[second].has(first) { order.has(first, second) }
      }
    }

    invariant every second in 0..size {
      every first in 0..size {
        if order.is_direct(first, second) { direct[second].has(first) }
      }
    }

    order.fill_row(node, direct[node].list())
  }

  order
}

pub spec fn lists_each_node(sequence: [Size], size: Size) -> Bool {
  sequence.size == size
    and sequence.all_distinct(node => node)
    and (every node in sequence { node < size })
    and every node in 0..size { sequence.has(node) }
}

// Puts a node that isn't ordered yet after some others.
fn Order.fill_row(edit self, node: Size, firsts: [Size]) {
  proved require @is_strict(),
    node < @size,
    every first in firsts { first < @size and first != node }
  proved require every other in 0..@size { not @has(other, node) and not @has(node, other) }
  claim @size == old @size
  claim every a in 0..@size {
    every b in 0..@size {
      @has(a, b)
        == ((old self).has(a, b)
          or (b == node and any first in firsts { a == first or (old self).has(a, first) }))
    }
  }

  // Later nodes tend to imply the earlier ones, which can then be skipped.
  for at, first in reverse firsts {
    invariant every a in 0..@size {
      every b in 0..@size {
        @has(a, b)
          == ((old self).has(a, b)
            or (b == node and any done in firsts[at..] { a == done or (old self).has(a, done) }))
      }
    }

    if @precedes(first, node) { continue }
    if @follows_all_before(node, first) {
      @set_bits(node, first / 64, @missing_bits(node, first, first / 64))
    } else {
      @extend_row(node, first)
    }
  }

  spec filled = self
  @trail.clear()
  prove every a in 0..@size {
    every b in 0..@size { @has(a, b) == filled.has(a, b) }
  }
}

// Whether a node is after all that precedes `first`. That's usual when thousands of steps wait for
// thousands of others, and is several times quicker to test than `extend_row` is to run.
fn Order.follows_all_before(self, node: Size, first: Size) -> Bool {
  proved require node < @size, first < @size
  claim if result {
    every a in 0..@size {
      if @has(a, first) { @has(a, node) }
    }
  }

  claim never panics

  (wanted, had) = (@row(first), @row(node))
  var missing = u64(0)
  for column in 0..@row_words {
    invariant if missing == 0 {
      every done in 0..column { wanted[done] & ~had[done] == 0 }
    }

    missing |= wanted[column] & ~had[column]
  }

  missing == 0
}

pub fn Order.precedes(self, first: Size, second: Size) -> Bool {
  proved require first < @size, second < @size
  claim result == @has(first, second)
  claim never panics

  (@words[second * @row_words + first / 64] & bit(first)) != 0
}

// Puts `first` before `second`, along with all that follows from that.
pub fn Order.add(edit self, first: Size, second: Size) {
  proved require @is_strict(), first < @size, second < @size
  proved require first != second, not @has(second, first)
  claim @grew_from(old self), @is_strict()
  claim every a in 0..@size {
    every b in 0..@size {
      @has(a, b) == ((old self).has(a, b) or (old self).would_join(first, second, a, b))
    }
  }

  claim every a in 0..@size {
    every b in 0..@size {
      if @is_direct(a, b) { (old self).is_direct(a, b) or (a == first and b == second) }
    }
  }

  claim never panics

  if @precedes(first, second) { return }
  for node in 0..@size {
    invariant every a in 0..@size {
      every b in 0..@size {
        @has(a, b)
          == ((old self).has(a, b) or (b < node and (old self).would_join(first, second, a, b)))
      }
    }

    if @is_affected(node, first, second) { @extend_row(node, first) }
  }
}

// Whether putting `first` before `second` would make a chain from a to b.
pub spec fn Order.would_join(self, first: Int, second: Int, a: Int, b: Int) -> Bool {
  (a == first or @has(a, first)) and (b == second or @has(second, b))
}

// The number of pairs that `add` would add, or none if it would make a cycle.
pub fn Order.cost(self, first: Size, second: Size) -> Int? {
  proved require first < @size, second < @size
  claim (result is none) == (first == second or @has(second, first))
  claim if result is some(added) { 0 <= added <= max_size * max_size }
  claim never panics

  if first == second or @precedes(second, first) { return none }
  if @precedes(first, second) { return 0 }

  var pairs = 0
  for node in 0..@size {
    invariant 0 <= pairs <= node * max_size

    if not @is_affected(node, first, second) { continue }
    for column in 0..@row_words {
      invariant 0 <= pairs <= node * max_size + 64 * column

      pairs += @missing_bits(node, first, column).count_ones()
    }
  }

  pairs
}

pub fn Order.mark(self) -> Mark {
  claim result.order == self

  Mark { trail_size: @trail.size, pairs: @pairs, order: proof_only(self) }
}

// Undoes each `add` since the mark was made.
pub fn Order.roll_back(edit self, mark: Mark) {
  proved require @grew_from(mark.order)
  claim self == mark.order
  claim never panics

  for change in reverse mark.trail_size..@trail.size {
    invariant undone(@words, @trail[..change], mark.trail_size) == mark.order.words

    (at, word) = @trail[change]
    @words[at] = word
  }

  @trail.truncate(mark.trail_size)
  @pairs = mark.pairs
}

// Lists every node after all of those that precede it.
pub fn Order.sequence(self) -> List<Size> {
  proved require @is_strict()
  claim lists_each_node(result, @size)
  claim every later, node in result {
    every at in 0..later { not @has(node, result[at]) }
  }

  claim never panics

  proof rank_rises(self)
  counts = List.filled_by(@size, node => @count_before(node))
  List.filled_by(@size, node => Size(node)).sorted_by(node => counts[node])
}

fn Order.count_before(self, node: Size) -> Int {
  proved require node < @size
  claim result == @rank(node)
  claim never panics

  proof row_gives_rank(self, node)
  @row(node).sum(word => word.count_ones())
}

// For each node, those that precede it with no other in between, in rising order.
pub fn Order.immediate_predecessors(self) -> List<List<Size>> {
  proved require @is_strict()
  claim result.size == @size, every node, firsts in result { @are_just_before(firsts, node) }
  claim never panics

  List.filled_by(@size, node => @just_before(node))
}

pub spec fn Order.are_just_before(self, firsts: [Size], node: Int) -> Bool {
  firsts.all_distinct(first => first)
    and (every first in firsts { @is_direct(first, node) })
    and every first in 0..@size {
      if @is_direct(first, node) { firsts.has(first) }
    }
}

fn Order.just_before(self, node: Size) -> List<Size> {
  proved require @is_strict(), node < @size
  claim @are_just_before(result, node)
  claim never panics

  var nearest = @all_before(node)
  earlier = nearest.list()
  for at, first in reverse earlier {
    invariant every other: Int {
      (if nearest.has(other) { @has(other, node) })
        and if @is_direct(other, node) { nearest.has(other) }
    }

    invariant every via in 0..@size {
      if earlier[at..].has(via) or (@has(via, node) and not nearest.has(via)) {
        every other in 0..@size {
          if @has(other, via) { not nearest.has(other) }
        }
      }
    }

    if nearest.has(first) { nearest.remove_all(@all_before(first)) }
  }

  nearest.list()
}

fn Order.all_before(self, node: Size) -> BitSet {
  proved require node < @size
  claim every first: Int { result.has(first) == @has(first, node) }

  BitSet.of_words(copy @row(node))
}

fn Order.row(self, node: Size) -> [u64] { @words[node * @row_words..(node + 1) * @row_words] }

// Whether putting `first` before `second` would change a node's row.
fn Order.is_affected(self, node: Size, first: Size, second: Size) -> Bool {
  proved require node < @size, first < @size, second < @size

  (node == second or @precedes(second, node)) and not @precedes(first, node)
}

// Puts `first`, and all that precedes it, in a node's row.
fn Order.extend_row(edit self, node: Size, first: Size) {
  proved require node < @size, first < @size, first != node
  claim @grew_from(old self)
  claim every a in 0..@size {
    every b in 0..@size {
      @has(a, b)
        == ((old self).has(a, b) or (b == node and (a == first or (old self).has(a, first))))
    }
  }

  claim never panics

  for column in 0..@row_words {
    invariant every a in 0..@size {
      every b in 0..@size {
        @has(a, b)
          == ((old self).has(a, b)
            or (b == node and a / 64 < column and (a == first or (old self).has(a, first))))
      }
    }

    missing = @missing_bits(node, first, column)
    if missing != 0 { @set_bits(node, column, missing) }
  }
}

inline fn Order.set_bits(edit self, node: Size, column: Size, missing: u64) {
  proved require node < @size, column < @row_words, missing != 0
  proved require every k in 0..64 {
    if has_bit(missing, k) { 64 * column + k < @size }
  }

  proved require @words.get(node * @row_words + column) is some(word) and word & missing == 0
  claim @grew_from(old self)
  claim every a in 0..@size {
    every b in 0..@size {
      @has(a, b)
        == ((old self).has(a, b) or (b == node and a / 64 == column and has_bit(missing, a % 64)))
    }
  }

  claim never panics

  proof rows_are_apart(self, node)
  proof pairs_are_bounded(self)
  at = node * @row_words + column
  proof bits_join(@words[at], missing)
  @trail.push((at, @words[at]))
  @words[at] |= missing
  @pairs += missing.count_ones()
}

fn Order.missing_bits(self, node: Size, first: Size, column: Size) -> u64 {
  proved require node < @size, first < @size, column < @row_words
  claim every a in 64 * column..64 * column + 64 {
    has_bit(result, a % 64) == ((a == first or @has(a, first)) and not @has(a, node))
  }

  claim every k in 0..64 {
    if has_bit(result, k) { 64 * column + k < @size }
  }

  claim @words.get(node * @row_words + column) is some(word) and word & result == 0
  claim never panics

  prove every k in 0..64 {
    @has_bit_at(64 * column + k, first) == has_bit(@words[first * @row_words + column], k)
  }

  own_bit = if column == first / 64 { bit(first) } else { 0 }
  (@words[first * @row_words + column] | own_bit) & ~@words[node * @row_words + column]
}

fn bit(node: Size) -> u64 { u64(1) << (node % 64) }
