// Why the prices bound a tour's gain, and how a tour meets other cycles.
part of bound

pub proof fn Bound.is_never_beaten(self, arcs: Arcs, tour: [Arc]) {
  require @admits(arcs, tour)
  claim gain_of(tour) <= @total

  prove every node in 0..@size() {
    (any arc in tour { arc.from == node }) or both(@prices, node) >= 0
  } by {
    prove (any arc in tour { arc.from == node })
      or takes(tour, @size(), Arc { from: node, to: node, gain: 0 })
  }

  prices_telescope(@prices, tour)
  some_prices_are_at_most_all(@prices, tour, @size())
}

spec fn both(prices: [Price], node: Int) -> Int {
  if prices.get(node) is some(price) { price.leaving + price.entering } else { 0 }
}

proof fn prices_telescope(prices: [Price], chain: [Arc]) {
  require chain.size > 0, every at in 1..chain.size { chain[at - 1].to == chain[at].from }
  require every arc in chain {
    arc.from < prices.size
      and arc.to < prices.size
      and arc.gain <= prices[arc.from].leaving + prices[arc.to].entering
  }

  claim gain_of(chain) + prices[chain[0].from].entering
    <= chain.sum(arc => both(prices, arc.from)) + prices[chain[chain.size - 1].to].entering

  if chain.size > 1 { prices_telescope(prices, chain[..chain.size - 1]) }
}

// The nodes below `size` that a tour visits are counted once each, and the others add no less
// than 0.
proof fn some_prices_are_at_most_all(prices: [Price], tour: [Arc], size: Int) {
  require 0 <= size <= prices.size
  require every at in 0..tour.size {
    every earlier in 0..at { tour[earlier].from != tour[at].from }
  }

  require every node in 0..size {
    (any arc in tour { arc.from == node }) or both(prices, node) >= 0
  }

  claim visited(prices, tour, size) <= sum_of(prices[..size])

  if size > 0 {
    some_prices_are_at_most_all(prices, tour, size - 1)
    one_more_node(prices, tour, size - 1)
  }
}

spec fn visited(prices: [Price], tour: [Arc], size: Int) -> Int {
  tour.sum(arc => if arc.from < size { both(prices, arc.from) } else { 0 })
}

proof fn one_more_node(prices: [Price], tour: [Arc], node: Int) {
  require every at in 0..tour.size {
    every earlier in 0..at { tour[earlier].from != tour[at].from }
  }

  claim visited(prices, tour, node + 1)
    == visited(prices, tour, node)
      + if (any arc in tour { arc.from == node }) { both(prices, node) } else { 0 }

  if tour.size > 0 { one_more_node(prices, tour[..tour.size - 1], node) }
}

spec fn next_index(tour: [Arc], at: Int) -> Int {
  if at + 1 < tour.size { at + 1 } else { 0 }
}

// A tour takes just one arc out of each node, and one into it.
pub proof fn takes_one_each(tour: [Arc], size: Int, a: Arc, b: Arc) {
  about takes(tour, size, a), takes(tour, size, b)
  claim if is_tour(tour, size) and takes(tour, size, a) and takes(tour, size, b) {
    a == b or (a.from != b.from and a.to != b.to)
  }

  if not is_tour(tour, size) { return }

  // An arc ends where the next one starts, so the ends differ as the starts do.
  if tour.find(a) is some(at) { prove tour[next_index(tour, at)].from == a.to }
  if tour.find(b) is some(at) { prove tour[next_index(tour, at)].from == b.to }
}

pub proof fn takes_some_exit(tour: [Arc], size: Int, node: Size) {
  require node < size
  claim any arc: Arc { arc.from == node and takes(tour, size, arc) }

  prove takes(tour, size, tour.first_where(arc => arc.from == node)
    else Arc { from: node, to: node, gain: 0 })
}

// Whether the cycle starts at this node, and ends on first coming back to it.
pub spec fn is_cycle_from(cycle: [Arc], start: Size) -> Bool {
  is_closed(cycle)
    and cycle[0].from == start
    and every at in 1..cycle.size { cycle[at].from != start }
}

// A tour that takes all of a cycle from its own start is that cycle.
pub proof fn takes_own_cycle(tour: [Arc], size: Int, cycle: [Arc]) {
  require is_tour(tour, size), tour.first() is some(first) and is_cycle_from(cycle, first.from)
  require every arc in cycle { takes(tour, size, arc) }
  claim tour == cycle

  count = min(tour.size, cycle.size)
  start_alike(tour, size, cycle, count)
}

proof fn start_alike(tour: [Arc], size: Int, cycle: [Arc], count: Int) {
  require is_tour(tour, size), is_closed(cycle), tour.size > 0, cycle[0].from == tour[0].from
  require 0 <= count <= min(tour.size, cycle.size), every arc in cycle { takes(tour, size, arc) }
  claim every at in 0..count { tour[at] == cycle[at] }

  if count > 0 { start_alike(tour, size, cycle, count - 1) }
}

// A cycle that moves, and that a tour takes all of, has the tour's first arc.
pub proof fn takes_no_other_cycle(tour: [Arc], size: Int, cycle: [Arc]) {
  require is_tour(tour, size), is_closed(cycle), cycle[0].from != cycle[0].to
  require every arc in cycle { takes(tour, size, arc) }
  claim tour.first() is some(first) and cycle.has(first)

  if tour.find(cycle[0]) is some(at) { leads_home(tour, size, cycle, at) }
}

proof fn leads_home(tour: [Arc], size: Int, cycle: [Arc], at: Int) {
  require is_tour(tour, size), is_closed(cycle), 0 <= at < tour.size, cycle.has(tour[at])
  require every arc in cycle { takes(tour, size, arc) }
  decreases tour.size - at
  claim cycle.has(tour[0])

  if cycle.find(tour[at]) is some(there) {
    (ours, theirs) = (tour[next_index(tour, at)], cycle[next_index(cycle, there)])
    prove takes(tour, size, ours) and takes(tour, size, theirs) and ours.from == theirs.from
    if at + 1 < tour.size { leads_home(tour, size, cycle, at + 1) }
  }
}
