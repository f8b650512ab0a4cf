// Chooses the path whose oldest quote is the most recent.
import ./cross
import ./fraction { Fraction }
import ./quote { Currency, Leg, Pair }

// Whether the legs lead from one currency to the other, each starting where the last one ended.
pub spec fn connects(path: [Leg], from: Currency, to: Currency) -> Bool {
  last = path.last() else return from == to
  pair = last.quote.pair
  if last.is_inverted {
    pair.base == to and connects(path[..path.size - 1], from, pair.counter)
  } else {
    pair.counter == to and connects(path[..path.size - 1], from, pair.base)
  }
}

pub spec fn is_path(path: [Leg], legs: [Leg], pair: Pair) -> Bool {
  connects(path, pair.base, pair.counter) and every leg in path { legs.has(leg) }
}

// Whether `path` has no quote that's older than all of `other`'s.
pub spec fn is_as_fresh(path: [Leg], other: [Leg]) -> Bool {
  every leg in path {
    any rival in other { rival.quote.time <= leg.quote.time }
  }
}

pub fn oldest_time(path: [Leg]) -> Moment {
  require path.size > 0
  claim every leg in path { result <= leg.quote.time }
  claim any leg in path { result == leg.quote.time }

  var oldest = path[0].quote.time
  for leg in path { oldest = min(oldest, leg.quote.time) }
  oldest
}

// Among equally fresh paths, returns one with the fewest legs, and then the narrowest spread.
pub fn freshest_path(legs: [Leg], pair: Pair) -> List<Leg>? {
  claim if result is some(path) { is_path(path, legs, pair) }
  claim every other: [Leg] {
    if is_path(other, legs, pair) { result is some(path) and is_as_fresh(path, other) }
  }

  // Each round looks for a path among the legs that are fresher than the best so far.
  var best = try shortest_path(legs, pair)
  loop {
    oldest = oldest_time(best)
    fresher = legs.filter(leg => leg.quote.time > oldest)
    best = shortest_path(fresher, pair) else return best
  }
}

// The best path to each of some currencies.
type Paths = Map<Currency, List<Leg>>

spec fn are_paths(paths: Paths, legs: [Leg], start: Currency) -> Bool {
  every end, path in paths {
    connects(path, start, end) and every leg in path { legs.has(leg) }
  }
}

// Searches breadth first.
fn shortest_path(legs: [Leg], pair: Pair) -> List<Leg>? {
  claim if result is some(path) { is_path(path, legs, pair) }
  claim if result is none {
    every other: [Leg] { not is_path(other, legs, pair) }
  }

  var reached: Paths = Map()
  reached[pair.base] = []
  while not reached.has(pair.counter) {
    invariant reached.has(pair.base) and are_paths(reached, legs, pair.base)

    further = one_leg_further(reached, legs, pair.base)
    if further.is_empty() {
      prove every other: [Leg] { not is_path(other, legs, pair) } by {
        stays_inside(reached, legs, other, pair.base, pair.counter)
      }

      return none
    }

    for end, path in further { reached[end] = path }
  }

  reached.get(pair.counter)
}

// The narrowest path to each new currency that's one leg from those reached.
fn one_leg_further(reached: Paths, legs: [Leg], start: Currency) -> Paths {
  proved require are_paths(reached, legs, start)
  claim are_paths(result, legs, start)
  claim every leg in legs {
    if reached.has(leg.from()) { reached.has(leg.to()) or result.has(leg.to()) }
  }

  var further: Paths = Map()
  for leg in legs {
    if reached.has(leg.to()) { continue }
    before = reached.get(leg.from()) else continue
    path = before + [leg]
    if further.get(leg.to()) is some(rival) and not spread(rival).exceeds(spread(path)) { continue }
    further[leg.to()] = path
  }

  further
}

// The ask as a multiple of the bid.
fn spread(path: [Leg]) -> Fraction { cross.exact_ask(path).times(cross.exact_bid(path).inverse()) }

// If no leg leaves the currencies that were reached, no path does.
proof fn stays_inside(reached: Paths, legs: [Leg], path: [Leg], from: Currency, to: Currency) {
  require reached.has(from),
    every leg in legs {
      if reached.has(leg.from()) { reached.has(leg.to()) }
    }

  claim if connects(path, from, to) and every leg in path { legs.has(leg) } { reached.has(to) }

  if path.last() is some(last) {
    stays_inside(reached, legs, path[..path.size - 1], from, last.from())
  }
}
