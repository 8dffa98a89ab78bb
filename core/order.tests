// The nodes that tests order, which fall on both sides of the boundaries between words.
const nodes: List<Size> = [0, 1, 63, 64, 65, 127, 128]
const size = 129

type Pick = Int where 0 <= it < 7
type Edge = (Size, Size)

fn unordered() -> Order {
  Order.of(List.filled(size, BitSet.new()), List.filled_by(size, node => Size(node)))
}

fn has_path(edges: [Edge], from: Size, to: Size) -> Bool {
  edges.any(edge => edge.0 == from and (edge.1 == to or has_path(edges, edge.1, to)))
}

fn expect_paths(order: Order, edges: [Edge]) {
  immediate = order.immediate_predecessors()
  for to in nodes {
    earlier = nodes.filter(from => has_path(edges, from, to))
    expect nodes.filter(from => order.precedes(from, to)) == earlier
    expect immediate[to]
      == earlier.filter(from => not earlier.any(via => has_path(edges, from, via)))
  }

  expect order.pairs == nodes.sum(to => nodes.count(from => has_path(edges, from, to)))
}

test "an order has the paths of its edges, however it was reached" (picks: List<(Pick, Pick)>) {
  var order = unordered(), edges = List<Edge>(), marks = List<Mark>()
  var direct = List.filled(size, BitSet.new())
  for pick in picks {
    (first, second) = (nodes[pick.0], nodes[pick.1])
    expect (order.cost(first, second) is none)
      == (first == second or has_path(edges, second, first))
    cost = order.cost(first, second) else continue
    if edges.has((first, second)) { continue }

    mark = order.mark()
    order.add(first, second)
    expect order.pairs == mark.pairs + cost
    marks.push(mark)
    edges.push((first, second))
    direct[second].add(first)
  }

  expect_paths(order, edges)
  expect_paths(Order.of(direct, order.sequence()), edges)
  for count, mark in reverse marks {
    order.roll_back(mark)
    expect_paths(order, edges[..count])
  }
}
