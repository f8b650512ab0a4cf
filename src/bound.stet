// A bound on what any one loop gains, among the loops that have every kept arc and no banned one.
//
// Each node has a price for leaving it and a price for entering it. If no arc gains more than those
// at its two ends, no loop gains more than all the prices add up to. The Hungarian method says how
// to move the prices, but no move that it asks for here can make the bound wrong.
part bound_proofs

pub data Arc { from: Size, to: Size, gain: i128 }

// The arcs out of each node. One of them is to the node itself, and no two have the same end.
pub type Arcs = List<List<Arc>>

pub spec fn is_listed(arcs: Arcs, arc: Arc) -> Bool {
  arc.from < arcs.size and arc.to < arcs.size and arcs[arc.from].has(arc)
}

// Whether each arc starts where the last one ended, the first included.
pub spec fn is_closed(cycle: [Arc]) -> Bool {
  cycle.size > 0
    and cycle[cycle.size - 1].to == cycle[0].from
    and every at in 1..cycle.size { cycle[at - 1].to == cycle[at].from }
}

// A loop in numbers, among this many nodes.
pub spec fn is_tour(tour: [Arc], size: Int) -> Bool {
  opaque
  is_closed(tour)
    and (every arc in tour { arc.from < size and arc.to < size })
    and every at in 0..tour.size {
      every earlier in 0..at { tour[earlier].from != tour[at].from }
    }
}

pub spec fn gain_of(tour: [Arc]) -> Int { tour.sum(arc => arc.gain) }

// A tour takes its own arcs, and stays put at every other node.
pub spec fn takes(tour: [Arc], size: Int, arc: Arc) -> Bool {
  opaque
  tour.has(arc)
    or (arc.from < size
      and arc.to == arc.from
      and arc.gain == 0
      and every own in tour { own.from != arc.from })
}

data Price { leaving: i128, entering: i128 }

spec fn sum_of(prices: [Price]) -> Int { prices.sum(price => price.leaving + price.entering) }

pub type Bound {
  prices: List<Price>,
  pub readonly total: i128,
  kept: List<Arc?>,      // by the node that it leaves
  is_taken: List<Bool>,  // whether a kept arc enters the node
  banned: Set<Arc>,
  has_ban: List<Bool>,  // whether a banned arc leaves the node, which is quicker to look up
}
  claim @total == sum_of(@prices)
  claim @kept.size == @prices.size and @is_taken.size == @prices.size
  claim every arc in @banned { @has_ban.get(arc.from) == true }
  claim every method { @size() == (old self).size() }

pub spec fn Bound.size(self) -> Int { @prices.size }

pub spec fn Bound.is_kept(self, arc: Arc) -> Bool {
  @kept.get(arc.from) is some(some(only)) and only == arc
}

// Whether the arc isn't ruled out, and its ends' prices pay for it.
pub spec fn Bound.allows(self, arc: Arc) -> Bool {
  arc.from < @prices.size
    and arc.to < @prices.size
    and arc.gain <= @prices[arc.from].leaving + @prices[arc.to].entering
    and match @kept.get(arc.from) {
      some(some(only)) => arc == only
      else => @is_taken.get(arc.to) == false and not @banned.has(arc)
    }
}

pub spec fn Bound.covers(self, arcs: Arcs, arc: Arc) -> Bool {
  @allows(arc) and (@is_kept(arc) or is_listed(arcs, arc))
}

// Whether the tour is one of those that are bounded.
pub spec fn Bound.admits(self, arcs: Arcs, tour: [Arc]) -> Bool {
  is_tour(tour, @size()) and every arc: Arc {
    if takes(tour, @size(), arc) { @covers(arcs, arc) }
  }
}

pub fn Bound.new(arcs: Arcs) -> Bound {
  claim result.size() == arcs.size
  claim every arc: Arc {
    if is_listed(arcs, arc) { result.allows(arc) }
  }

  prices = arcs.map(exits => Price { leaving: highest_gain(exits), entering: 0 })
  Bound {
    total: prices.sum(price => price.leaving + price.entering),
    prices,
    kept: List.filled(arcs.size, none),
    is_taken: List.filled(arcs.size, false),
    banned: Set(),
    has_ban: List.filled(arcs.size, false),
  }
}

fn highest_gain(exits: [Arc]) -> i128 {
  claim every arc in exits { arc.gain <= result }

  exits.map(arc => arc.gain).max() else panic("a node has an arc")
}

pub fn Bound.leaving(self, node: Size) -> i128 { @prices[node].leaving }
pub fn Bound.entering(self, node: Size) -> i128 { @prices[node].entering }

pub fn Bound.is_open(self, arc: Arc) -> Bool {
  not @is_taken[arc.to] and not (@has_ban[arc.from] and @banned.has(arc))
}

pub fn Bound.keeps(self, arc: Arc) -> Bool {
  claim result == @is_kept(arc)

  @kept[arc.from] == arc
}

pub fn Bound.keep(edit self, arc: Arc) {
  claim @allows(arc) and @is_kept(arc)
  claim every other: Arc {
    if other.from != arc.from and other.to != arc.to {
      @allows(other) == (old self).allows(other) and @is_kept(other) == (old self).is_kept(other)
    }
  }

  @kept[arc.from] = arc
  @is_taken[arc.to] = true
  price = arc.gain - @prices[arc.to].entering
  @total += price - @prices[arc.from].leaving
  @prices[arc.from].leaving = price
}

pub fn Bound.ban(edit self, arc: Arc) {
  claim every other: Arc {
    if other != arc {
      @allows(other) == (old self).allows(other) and @is_kept(other) == (old self).is_kept(other)
    }
  }

  @banned.add(arc)
  @has_ban[arc.from] = true
}

pub spec fn Bound.covers_all_of(self, before: Bound, arcs: Arcs) -> Bool {
  @size() == before.size() and every arc: Arc {
    if before.covers(arcs, arc) { @covers(arcs, arc) }
  }
}

pub fn Bound.raise_entering(edit self, node: Size, amount: i128) {
  require amount >= 0
  claim every arc: Arc {
    @is_kept(arc) == (old self).is_kept(arc) and if (old self).allows(arc) { @allows(arc) }
  }

  @prices[node].entering += amount
  @total += amount
}

// Lowers the price by this much, or by as much of it as still pays for the node's arcs.
pub fn Bound.lower_leaving(edit self, arcs: Arcs, node: Size, amount: i128) {
  claim @covers_all_of(old self, arcs)

  if amount == 0 or @kept[node] is not none { return }

  var price = @prices[node].leaving - amount
  for at, arc in arcs[node] {
    invariant every done in arcs[node][..at] {
      if @allows(done) and done.from == node { done.gain <= price + @prices[done.to].entering }
    }

    needed = arc.gain - @prices[arc.to].entering
    if needed > price and @is_open(arc) { price = needed }
  }

  @total += price - @prices[node].leaving
  @prices[node].leaving = price
}
