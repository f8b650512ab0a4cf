// Why the prices bound a tour's gain, and how a tour meets other cycles.
part of bound

pub proof fn Bound.is_never_beaten(self, arcs: Arcs, tour: [Arc]) {
  require @admits(arcs, tour)
  claim gain_of(tour) <= @total

  prove every arc in tour { takes(tour, @size(), arc) }
  prove every arc in tour { @allows(arc) }
  prove every node in 0..@size() {
    (any arc in tour { arc.from == node }) or both(@prices, node) >= 0
  } by {
    prove (any arc in tour { arc.from == node })
      or takes(tour, @size(), Arc { from: node, to: node, gain: 0 })
  }

  prices_telescope(@prices, tour)
  some_prices_are_at_most_all(@prices, tour, @size())
}

spec fn both(prices: [Price], node: Int) -> Int {
  if prices.get(node) is some(price) { price.leaving + price.entering } else { 0 }
}

proof fn prices_telescope(prices: [Price], chain: [Arc]) {
  require chain.size > 0, every at in 1..chain.size { chain[at - 1].to == chain[at].from }
  require every arc in chain {
    arc.from < prices.size
      and arc.to < prices.size
      and arc.gain <= prices[arc.from].leaving + prices[arc.to].entering
  }

  claim gain_of(chain) + prices[chain[0].from].entering
    <= chain.sum(arc => both(prices, arc.from)) + prices[chain[chain.size - 1].to].entering

  if chain.size > 1 { prices_telescope(prices, chain[..chain.size - 1]) }
}

// The nodes below `size` that a tour visits are counted once each, and the others add no less
// than 0.
proof fn some_prices_are_at_most_all(prices: [Price], tour: [Arc], size: Int) {
  require 0 <= size <= prices.size
  require every at in 0..tour.size {
    every earlier in 0..at { tour[earlier].from != tour[at].from }
  }

  require every node in 0..size {
    (any arc in tour { arc.from == node }) or both(prices, node) >= 0
  }

  claim visited(prices, tour, size) <= sum_of(prices[..size])

  if size > 0 {
    some_prices_are_at_most_all(prices, tour, size - 1)
    one_more_node(prices, tour, size - 1)
  }
}

spec fn visited(prices: [Price], tour: [Arc], size: Int) -> Int {
  tour.sum(arc => if arc.from < size { both(prices, arc.from) } else { 0 })
}

proof fn one_more_node(prices: [Price], tour: [Arc], node: Int) {
  require every at in 0..tour.size {
    every earlier in 0..at { tour[earlier].from != tour[at].from }
  }

  claim visited(prices, tour, node + 1)
    == visited(prices, tour, node)
      + if (any arc in tour { arc.from == node }) { both(prices, node) } else { 0 }

  if tour.size > 0 { one_more_node(prices, tour[..tour.size - 1], node) }
}

spec fn next_index(tour: [Arc], at: Int) -> Int {
  if at + 1 < tour.size { at + 1 } else { 0 }
}

// A tour takes just one arc out of each node, and one into it.
pub proof fn takes_one_each(tour: [Arc], size: Int, a: Arc, b: Arc) {
  about takes(tour, size, a), takes(tour, size, b)
  claim if is_tour(tour, size) and takes(tour, size, a) and takes(tour, size, b) {
    a == b or (a.from != b.from and a.to != b.to)
  }

  if not is_tour(tour, size) { return }
  if tour.find(a) is some(at) { prove tour[next_index(tour, at)].from == a.to }
  if tour.find(b) is some(at) { prove tour[next_index(tour, at)].from == b.to }
}

pub proof fn takes_some_exit(tour: [Arc], size: Int, node: Size) {
  require node < size
  claim any arc: Arc { arc.from == node and takes(tour, size, arc) }

  prove takes(tour, size, tour.first_where(arc => arc.from == node)
    else Arc { from: node, to: node, gain: 0 })
}
