// What an order's bits stand for, and some facts about any finite order.

part of order

// Whether a row has a bit, which may be in the padding after the last node.
spec fn Order.has_bit_at(self, column: Int, node: Int) -> Bool {
  word = @words.get(node * @row_words + column / 64) else return false
  has_bit(word, column % 64)
}

spec fn Order.has_its_shape(self) -> Bool {
  @size <= max_size
    and @row_words == @size.ceil_div(64)
    and @words.size == @size * @row_words
    and (every change in @trail { change.0 < @words.size })
    and @pairs == @words.sum(word => word.count_ones())
    and every node in 0..@size {
      every column in @size..64 * @row_words { not @has_bit_at(column, node) }
    }
}

proof fn rows_are_apart(order: Order, node: Int) {
  require 0 <= node < order.size
  claim 0 <= node * order.row_words and (node + 1) * order.row_words <= order.words.size
  claim every other in 0..node { (other + 1) * order.row_words <= node * order.row_words }
  claim every other in node + 1..order.size {
    (node + 1) * order.row_words <= other * order.row_words
  }
}

pub proof fn pairs_are_bounded(order: Order) {
  claim 0 <= order.pairs <= 1 << 54, order.size <= max_size, order.row_words <= 1 << 21
}

// The words as they were when the trail had this size.
spec fn undone(words: [u64], trail: [(Size, u64)], size: Int) -> [u64] {
  claim result.size == words.size
  decreases trail.size

  if trail.size <= max(size, 0) { return words }
  (at, word) = trail[trail.size - 1]
  undone(
    if at < words.size { words.with_item_at(at, word) } else { words },
    trail[..trail.size - 1],
    size,
  )
}

proof fn undone_in_two_parts(words: [u64], trail: [(Size, u64)], middle: Int, size: Int) {
  require 0 <= size <= middle <= trail.size
  claim undone(words, trail, size) == undone(undone(words, trail, middle), trail[..middle], size)
  decreases trail.size

  if middle < trail.size {
    (at, word) = trail[trail.size - 1]
    undone_in_two_parts(
      if at < words.size { words.with_item_at(at, word) } else { words },
      trail[..trail.size - 1],
      middle,
      size,
    )
  }
}

pub proof fn growth_adds_up(first: Order, second: Order, third: Order) {
  about second.grew_from(first), third.grew_from(second)
  claim if second.grew_from(first) and third.grew_from(second) { third.grew_from(first) }

  if second.grew_from(first) and third.grew_from(second) {
    undone_in_two_parts(third.words, third.trail, second.trail.size, first.trail.size)
  }
}

proof fn bits_join(word: u64, more: u64) {
  require word & more == 0, more != 0
  claim (word | more).count_ones() == word.count_ones() + more.count_ones(), more.count_ones() > 0
  claim every k in 0..64 {
    has_bit(word | more, k) == (has_bit(word, k) or has_bit(more, k))
  }
}

proof fn ones_are_bits(word: u64) {
  claim word.count_ones() == range_list(0, 64).count(k => has_bit(word, k))
}

proof fn word_counts_its_bits(order: Order, node: Int, column: Int, word: u64, bits: Int) {
  require 0 <= column, 0 <= bits <= 64, order.words.get(node * order.row_words + column) == word
  claim range_list(0, 64 * column + bits).count(first => order.has_bit_at(first, node))
    == range_list(0, 64 * column).count(first => order.has_bit_at(first, node))
      + range_list(0, bits).count(k => has_bit(word, k))
  decreases bits

  if bits > 0 { word_counts_its_bits(order, node, column, word, bits - 1) }
}

proof fn words_count_their_bits(order: Order, node: Int, columns: Int) {
  require 0 <= node < order.size, 0 <= columns <= order.row_words
  claim order.words[node * order.row_words..node * order.row_words + columns].sum(
    word => word.count_ones()
  ) == range_list(0, 64 * columns).count(first => order.has_bit_at(first, node))
  decreases columns

  if columns > 0 {
    last = order.words[node * order.row_words + columns - 1]
    words_count_their_bits(order, node, columns - 1)
    word_counts_its_bits(order, node, columns - 1, last, 64)
    ones_are_bits(last)
  }
}

proof fn row_gives_rank(order: Order, node: Int) {
  require 0 <= node < order.size
  claim order.words[node * order.row_words..(node + 1) * order.row_words].sum(
    word => word.count_ones()
  ) == order.rank(node)

  words_count_their_bits(order, node, order.row_words)
  prove range_list(order.size, 64 * order.row_words).count(first => order.has_bit_at(first, node))
    == 0
  count_same(
    range_list(0, order.size),
    first => order.has_bit_at(first, node),
    first => order.has(first, node),
  )
}

proof fn rows_give_ranks(order: Order, nodes: Int) {
  require 0 <= nodes <= order.size
  claim order.words[..nodes * order.row_words].sum(word => word.count_ones())
    == range_list(0, nodes).sum(node => order.rank(node))
  decreases nodes

  if nodes > 0 {
    rows_give_ranks(order, nodes - 1)
    row_gives_rank(order, nodes - 1)
  }
}

pub proof fn pairs_are_counted(order: Order) {
  claim order.pairs == range_list(0, order.size).sum(node => order.rank(node))

  rows_give_ranks(order, order.size)
}

pub proof fn rank_rises(order: Order) {
  require order.is_strict()
  claim every first in 0..order.size {
    every second in 0..order.size {
      if order.has(first, second) { order.rank(first) < order.rank(second) }
    }
  }
}

// The last node on some chain of immediate predecessors from `first` to `second`.
pub proof fn has_a_last_step(order: Order, first: Int, second: Int) {
  require order.is_strict(), order.has(first, second)
  claim any last in 0..order.size {
    order.is_direct(last, second) and (last == first or order.has(first, last))
  }

  decreases order.size - order.rank(first)

  rank_rises(order)
  if range_list(0, order.size)
        .first_where(node => order.has(first, node) and order.has(node, second))
      is some(via) {
    has_a_last_step(order, via, second)
  }
}
