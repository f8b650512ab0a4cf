// The assignment problem, solved by the Hungarian method, and solved again as arcs are ruled in or
// out.
//
// A cover gives each node one arc out and one arc in, so it's a set of cycles that share no node. A
// node that's in no cycle has an arc to itself. One loop alone is a cover too, so no loop gains
// more than the best cover does.

pub data Arc { from: Size, to: Size, gain: i128 }

// The arcs out of each node. One of them is to the node itself, and no two have the same end.
pub type Arcs = List<List<Arc>>

// The cover with the highest total, among those that have every kept arc and no banned one.
pub type Cover {
  chosen: List<Arc>,    // by the node that it leaves
  source: List<Size?>,  // where the chosen arc into each node comes from
  is_kept: List<Bool>,  // by the node that the arc leaves
  banned: Set<(Size, Size)>,

  // No open arc gains more than the sum of its two ends' prices, and a chosen one gains just that.
  out_price: List<i128>,
  in_price: List<i128>,
}

pub fn Cover.best(arcs: Arcs) -> Cover {
  var cover = Cover {
    chosen: List.filled_by(arcs.size, node => Arc { from: node, to: node, gain: 0 }),
    source: List.filled(arcs.size, none),
    is_kept: List.filled(arcs.size, false),
    banned: Set(),
    out_price: arcs.map(exits => exits.map(arc => arc.gain).max() else panic("a node has an arc")),
    in_price: List.filled(arcs.size, 0),
  }

  for node in 0..arcs.size {
    if not cover.reassign(arcs, node) { panic("every node can take the arc to itself") }
  }

  cover
}

pub fn Cover.total(self) -> i128 { @chosen.sum(arc => arc.gain) }

// The chosen cycle through a node, starting there.
pub fn Cover.cycle(self, start: Size) -> List<Arc> {
  var cycle: List<Arc> = [@chosen[start]], at = @chosen[start].to
  while at != start {
    cycle.push(@chosen[at])
    at = @chosen[at].to
  }

  cycle
}

// The chosen cycles of two arcs or more.
pub fn Cover.cycles(self) -> List<List<Arc>> {
  var cycles = List<List<Arc>>(), is_seen = List.filled(@chosen.size, false)
  for node, first in @chosen {
    if is_seen[node] or first.to == node { continue }
    cycle = @cycle(node)
    for arc in cycle { is_seen[arc.from] = true }
    cycles.push(cycle)
  }

  cycles
}

// Returns the best cover that also has this arc, whose ends mustn't be those of a kept arc.
pub fn Cover.keeping(take self, arcs: Arcs, arc: Arc) -> Cover? {
  displaced = @source[arc.to] else panic("a cover enters every node")
  @source[@chosen[arc.from].to] = none
  @source[arc.to] = arc.from
  @chosen[arc.from] = arc
  @is_kept[arc.from] = true
  if displaced != arc.from and not @reassign(arcs, displaced) { return none }

  self
}

// Divides the covers that lack some arc of this chosen cycle into groups, by the first arc that
// they lack, and returns the best of each group.
pub fn Cover.breaking(take self, arcs: Arcs, cycle: [Arc]) -> List<Cover> {
  var covers = List<Cover>()
  for arc in cycle {
    if @is_kept[arc.from] { continue }

    var without = copy self
    without.banned.add((arc.from, arc.to))
    without.source[arc.to] = none
    if without.reassign(arcs, arc.from) { covers.push(without) }
    @is_kept[arc.from] = true
  }

  covers
}

fn Cover.is_open(self, arc: Arc) -> Bool {
  if @source[arc.to] is some(rival) and @is_kept[rival] { return false }
  not @banned.has((arc.from, arc.to))
}

// A way to enter a node, and what the total loses by it.
data Offer { arc: Arc, loss: i128 }

fn is_cheaper(a: Offer, b: Offer) -> Bool { a.loss < b.loss }

// Gives an arc to a node that has none, by the chain of displacements that loses least, which
// Dijkstra's search finds. Returns false if there's no such chain.
fn Cover.reassign(edit self, arcs: Arcs, start: Size) -> Bool {
  var offers = List<Offer?>.filled(arcs.size, none), queue = Heap<Offer>()
  var settled = List<Offer>(), node = start, loss: i128 = 0
  loop {
    for arc in arcs[node] {
      slack = @out_price[node] + @in_price[arc.to] - arc.gain
      offer = Offer { arc, loss: loss + slack }
      if offers[arc.to] is some(rival) and not is_cheaper(offer, rival) { continue }
      if not @is_open(arc) { continue }
      offers[arc.to] = offer
      queue.push(offer, is_cheaper)
    }

    cheapest = pop_current(edit queue, offers) else return false
    loss = cheapest.loss
    node = @source[cheapest.arc.to] else {
      @reprice(start, settled, loss)
      @shift(start, cheapest.arc, offers)
      return true
    }

    settled.push(cheapest)
  }
}

// Passes over the offers that a cheaper one has replaced.
fn pop_current(edit queue: Heap<Offer>, offers: [Offer?]) -> Offer? {
  loop {
    offer = try queue.pop(is_cheaper)
    if offers[offer.arc.to] == offer { return offer }
  }
}

fn Cover.reprice(edit self, start: Size, settled: [Offer], loss: i128) {
  @out_price[start] -= loss
  for offer in settled {
    displaced = @source[offer.arc.to] else panic("only a node that's entered is settled")
    @in_price[offer.arc.to] += loss - offer.loss
    @out_price[displaced] -= loss - offer.loss
  }
}

// Chooses the chain's arcs, from its last back to `start`.
fn Cover.shift(edit self, start: Size, last: Arc, offers: [Offer?]) {
  var arc = last
  loop {
    freed = @chosen[arc.from].to
    @chosen[arc.from] = arc
    @source[arc.to] = arc.from
    if arc.from == start { return }
    arc = (offers[freed] else panic("the chain came through this node")).arc
  }
}
