// The assignment problem, solved by the Hungarian method, and solved again as arcs are ruled in or
// out.
//
// A cover gives each node one arc out and one arc in, so it's a set of cycles that share no node. A
// node that's in no cycle has an arc to itself. One loop alone is a cover too, so no loop gains
// more than the best cover does.
import ./bound { Arc, Arcs, Bound, gain_of, is_closed, is_cycle_from, is_listed, is_tour, takes }

// The cover with the highest total, among those that have every kept arc and no banned one.
//
// That it's the highest is only tested, and makes the search quick. What's proved is that no tour
// which gains more than a `floor` is lost, as covers are narrowed and divided.
pub type Cover {
  chosen: List<Arc>,          // by the node that it leaves
  source: List<Size?>,        // where the chosen arc into each node comes from
  pub readonly bound: Bound,  // A chosen arc gains just the sum of its two ends' prices.
}
  claim every node, arc in @chosen { arc.from == node }

// Whether nothing has been ruled out.
pub spec fn Cover.is_whole(self, arcs: Arcs) -> Bool {
  @bound.size() == arcs.size and every arc: Arc {
    if is_listed(arcs, arc) { @bound.allows(arc) }
  }
}

pub spec fn Cover.has_above(self, arcs: Arcs, tour: [Arc], floor: Int) -> Bool {
  @bound.size() == arcs.size and @bound.admits(arcs, tour) and gain_of(tour) > floor
}

pub fn Cover.best(arcs: Arcs) -> Cover {
  claim result.is_whole(arcs)

  var cover = Cover {
    chosen: List.filled_by(arcs.size, node => Arc { from: node, to: node, gain: 0 }),
    source: List.filled(arcs.size, none),
    bound: Bound(arcs),
  }

  for node in 0..arcs.size {
    if not cover.reassign(arcs, node, -1) { panic("every node can take the arc to itself") }
  }

  cover
}

pub fn Cover.total(self) -> i128 { @bound.total }

// The chosen cycle through a node, starting there.
pub fn Cover.cycle(self, start: Size) -> List<Arc> {
  claim is_cycle_from(result, start)

  var cycle: List<Arc> = [@chosen[start]], at = @chosen[start].to
  while at != start {
    invariant cycle.size > 0 and cycle[0].from == start and cycle[cycle.size - 1].to == at

    cycle.push(@chosen[at])
    at = @chosen[at].to
  }

  cycle
}

// The chosen cycles of two arcs or more.
pub fn Cover.cycles(self) -> List<List<Arc>> {
  claim every cycle in result { is_closed(cycle) and cycle[0].from != cycle[0].to }

  var cycles = List<List<Arc>>(), is_seen = List.filled(@chosen.size, false)
  for node, first in @chosen {
    if is_seen[node] or first.to == node { continue }
    cycle = @cycle(node)
    for arc in cycle { is_seen[arc.from] = true }
    cycles.push(cycle)
  }

  cycles
}

// Returns the best cover that also has this arc, if its total is above `floor`. The arc's ends
// mustn't be those of a kept arc.
pub fn Cover.keeping(take self, arcs: Arcs, arc: Arc, floor: i128) -> Cover? {
  claim every tour: [Arc] {
    if (old self).is_whole(arcs) and is_tour_with(arcs, tour, arc) and gain_of(tour) > floor {
      result is some(cover) and cover.has_above(arcs, tour, floor)
    }
  }

  displaced = @source[arc.to] else panic("a cover enters every node")
  @source[@chosen[arc.from].to] = none
  @source[arc.to] = arc.from
  @chosen[arc.from] = arc
  @bound.keep(arc)

  is_above = if displaced == arc.from {
    @total() > floor
  } else {
    @reassign(arcs, displaced, floor)
  }

  prove every tour: [Arc] {
    if (old self).is_whole(arcs) and is_tour_with(arcs, tour, arc) {
      @bound.admits(arcs, tour) and gain_of(tour) <= @bound.total
    }
  } by {
    @bound.is_never_beaten(arcs, tour)
  }

  if is_above { self } else { none }
}

// Whether the tour takes this arc, and otherwise only listed ones.
pub spec fn is_tour_with(arcs: Arcs, tour: [Arc], arc: Arc) -> Bool {
  is_tour(tour, arcs.size) and takes(tour, arcs.size, arc) and every other: Arc {
    if takes(tour, arcs.size, other) { other == arc or is_listed(arcs, other) }
  }
}

// Divides the covers that lack some arc of this chosen cycle into groups, by the first arc that
// they lack, and returns the best of each group, if its total is above `floor`.
pub fn Cover.breaking(take self, arcs: Arcs, cycle: [Arc], floor: i128) -> List<Cover> {
  claim every tour: [Arc] {
    if (old self).has_above(arcs, tour, floor) {
      takes_all(tour, arcs.size, cycle)
        or any cover in result { cover.has_above(arcs, tour, floor) }
    }
  }

  var covers = List<Cover>()
  for at, arc in cycle {
    invariant every tour: [Arc] {
      if (old self).has_above(arcs, tour, floor) {
        (takes_all(tour, arcs.size, cycle[..at]) and @has_above(arcs, tour, floor))
          or any cover in covers { cover.has_above(arcs, tour, floor) }
      }
    }

    if @without(arcs, arc, floor) is some(cover) { covers.push(cover) }
    @bound.keep(arc)
  }

  covers
}

pub spec fn takes_all(tour: [Arc], size: Int, cycle: [Arc]) -> Bool {
  every arc in cycle { takes(tour, size, arc) }
}

// Returns the best cover that lacks this chosen arc, if its total is above `floor`.
fn Cover.without(self, arcs: Arcs, arc: Arc, floor: i128) -> Cover? {
  claim every tour: [Arc] {
    if @has_above(arcs, tour, floor) and not takes(tour, arcs.size, arc) {
      result is some(cover) and cover.has_above(arcs, tour, floor)
    }
  }

  if @bound.keeps(arc) {
    prove every tour: [Arc] {
      if @has_above(arcs, tour, floor) { takes(tour, arcs.size, arc) }
    } by {
      bound.takes_some_exit(tour, arcs.size, arc.from)
    }

    return none
  }

  var cover = copy self
  cover.bound.ban(arc)
  cover.source[arc.to] = none
  is_above = cover.reassign(arcs, arc.from, floor)
  prove every tour: [Arc] {
    if @has_above(arcs, tour, floor) and not takes(tour, arcs.size, arc) {
      cover.bound.admits(arcs, tour) and gain_of(tour) <= cover.bound.total
    }
  } by {
    cover.bound.is_never_beaten(arcs, tour)
  }

  if is_above { cover } else { none }
}

// What the total loses by one way to enter a node.
data Offer { to: Size, loss: i128 }

fn is_cheaper(a: Offer, b: Offer) -> Bool { a.loss < b.loss }

// Gives an arc to a node that has none, by the chain of displacements that loses least, which
// Dijkstra's search finds. Returns false if no chain leaves the total above `floor`.
fn Cover.reassign(edit self, arcs: Arcs, start: Size, floor: i128) -> Bool {
  claim @bound.covers_all_of(old @bound, arcs)
  claim result or @bound.total <= floor

  affordable = @total() - floor
  if affordable <= 0 { return false }

  var to_beat = List.filled(arcs.size, affordable), entries = List<Arc?>.filled(arcs.size, none)
  var queue = Heap<Offer>(), settled = List<Offer>(), node = start, loss: i128 = 0
  loop {
    loss_here = loss + @bound.leaving(node)
    for arc in arcs[node] {
      offer = Offer { to: arc.to, loss: loss_here + @bound.entering(arc.to) - arc.gain }
      if offer.loss >= to_beat[arc.to] or not @bound.is_open(arc) { continue }
      to_beat[arc.to] = offer.loss
      entries[arc.to] = arc
      queue.push(offer, is_cheaper)
    }

    // The search isn't taken at its word: the prices have to show that there's no such chain.
    cheapest = pop_current(edit queue, to_beat) else {
      @reprice(arcs, start, settled, affordable)
      if @total() > floor { panic("every chain that the search left out loses too much") }
      return false
    }

    loss = cheapest.loss
    node = @source[cheapest.to] else {
      @reprice(arcs, start, settled, loss)
      @shift(start, cheapest.to, entries)
      return true
    }

    settled.push(cheapest)
  }
}

// Passes over the offers that a cheaper one has replaced.
fn pop_current(edit queue: Heap<Offer>, least_loss: [i128]) -> Offer? {
  loop {
    offer = try queue.pop(is_cheaper)
    if least_loss[offer.to] == offer.loss { return offer }
  }
}

fn Cover.reprice(edit self, arcs: Arcs, start: Size, settled: [Offer], loss: i128) {
  claim @bound.covers_all_of(old @bound, arcs)

  for offer in settled { @bound.raise_entering(offer.to, loss - offer.loss) }

  for offer in settled {
    displaced = @source[offer.to] else panic("only a node that's entered is settled")
    @bound.lower_leaving(arcs, displaced, loss - offer.loss)
  }

  @bound.lower_leaving(arcs, start, loss)
}

// Chooses the chain's arcs, from its last back to `start`.
fn Cover.shift(edit self, start: Size, end: Size, entries: [Arc?]) {
  var freed = end
  loop {
    arc = entries[freed] else panic("the chain came through this node")
    freed = @chosen[arc.from].to
    @chosen[arc.from] = arc
    @source[arc.to] = arc.from
    if arc.from == start { return }
  }
}
