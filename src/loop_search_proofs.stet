// Why the search misses no loop.
part of loop_search

spec fn ends_of(step: Step) -> (Size, Size) { (step.arc.from, step.arc.to) }

spec fn can_stay_put(arcs: Arcs) -> Bool {
  every node, exits in arcs { exits.has(Arc { from: node, to: node, gain: 0 }) }
}

// Whether this is a loop that gains too much, by taking `first` and then only best legs.
spec fn Block.is_wanted(self, first: Step, tour: [Step]) -> Bool {
  opaque
  tour.size > 0
    and tour[0] == first
    and (every at in 1..tour.size { @best_legs.get(ends_of(tour[at])) == tour[at] })
    and is_loop(legs_in(tour))
    and gains_beyond(legs_in(tour), @tolerance)
}

// In numbers, a wanted loop is a tour that gains more than is allowed.
proof fn Block.wanted_is_a_tour(self, first: Step, tour: [Step]) {
  require @steps.has(first), @is_wanted(first, tour)
  claim is_tour_with(@arcs, arcs_in(tour), first.arc) and arcs_in(tour).first() == first.arc
  claim gain_of(arcs_in(tour)) > @allowed_gain

  prove every step in tour { @steps.has(step) }

  numbered_loop_is_a_tour(@steps, @arcs.size, tour)
  gains_bound_return(@steps, tour)
  gain_shows_in_log(legs_in(tour), @tolerance, gain_of(arcs_in(tour)), @allowed_gain)
  prove every arc in arcs_in(tour) { arc == first.arc or is_listed(@arcs, arc) }
}

proof fn numbered_loop_is_a_tour(steps: [Step], size: Int, tour: [Step]) {
  require are_numbered(steps, size), is_loop(legs_in(tour)), every step in tour { steps.has(step) }
  claim is_tour(arcs_in(tour), size) and is_closed(arcs_in(tour))

  prove every a in tour {
    every b in tour { are_numbered_alike(a, b) }
  }

  prove every at in 0..tour.size {
    every earlier in 0..at { tour[earlier].arc.from != tour[at].arc.from }
  } by {
    // Different currencies have different numbers.
    prove are_numbered_alike(tour[earlier], tour[at])
    prove legs_in(tour)[earlier].from() != legs_in(tour)[at].from()
  }
}

proof fn gains_bound_return(steps: [Step], tour: [Step]) {
  require never_understate(steps), is_closed(arcs_in(tour)), every step in tour { steps.has(step) }
  require tour.size <= Size.max_items()
  claim log_is_at_most(true_bid(legs_in(tour)), gain_of(arcs_in(tour)))
}

proof fn gain_shows_in_log(legs: [Leg], tolerance: Tolerance, gain: Int, allowed: Int) {
  require gains_beyond(legs, tolerance),
    log_is_at_most(true_bid(legs), gain),
    is_within_tolerance(allowed, tolerance)
  claim gain > allowed

  logarithm.logs_add(true_bid(legs), gain, inverse_limit(tolerance), -allowed)
  if gain <= allowed {
    logarithm.no_log_is_no_gain(true_bid(legs).times(inverse_limit(tolerance)), gain - allowed)
  }
}

spec fn inverse_limit(tolerance: Tolerance) -> Ratio {
  whole = 10_000 * scale(tolerance.basis_points.places)
  Ratio { top: whole, bottom: whole + tolerance.basis_points.units.value() }
}

spec fn is_within_tolerance(gain: Int, tolerance: Tolerance) -> Bool {
  log_is_at_most(inverse_limit(tolerance), -gain)
}

// Whether the stops are the nodes that the tour visits after its first.
spec fn has_stops(tour: [Step], stops: [Size]) -> Bool {
  stops.size + 1 == tour.size and every at, stop in stops { stop == tour[at + 1].arc.from }
}

// Whether the tour takes the best leg from each stop to the next.
spec fn Block.follows(self, first: Step, stops: [Size], tour: [Step]) -> Bool {
  every at, stop in stops {
    tour.get(at + 1) is some(step)
      and @best_legs.get((stop, stops.get(at + 1) else first.arc.from)) == step
  }
}

// Whether every loop that's wanted is still among those that these covers stand for.
spec fn Block.are_waiting(self, first: Step, covers: [Cover]) -> Bool {
  every tour: [Step] {
    if @is_wanted(first, tour) {
      any cover in covers { cover.has_above(@arcs, arcs_in(tour), @allowed_gain) }
    }
  }
}

// Whether the leg is on a loop of these legs that gains more than the tolerance.
spec fn is_on_loop(leg: Leg, legs: [Leg], tolerance: Tolerance) -> Bool {
  opaque
  any path: [Leg] {
    is_loop(path) and gains_beyond(path, tolerance) and is_within(path, legs) and path.has(leg)
  }
}

spec fn convict_all(loops: [Loop], legs: [Leg], tolerance: Tolerance) -> Bool {
  every leg in legs {
    if is_on_loop(leg, legs, tolerance) { is_in_loop(leg.quote.value, loops) }
  }
}

spec fn Block.is_clear(self, step: Step) -> Bool { not is_on_loop(step.leg, @legs, @tolerance) }

spec fn is_outbid(step: Step, best: Step) -> Bool {
  opaque
  leg_bid(step.leg).is_at_most(leg_bid(best.leg))
}

proof fn outbids_itself(step: Step) {
  about is_outbid(step, step)
  claim is_outbid(step, step)
}

proof fn outbids_in_turn(a: Step, b: Step, c: Step) {
  about is_outbid(a, b), is_outbid(b, c)
  claim if is_outbid(a, b) and is_outbid(b, c) { is_outbid(a, c) }
}

// If a step is on a loop, then one that's no worse starts a wanted loop.
proof fn Block.some_loop_is_wanted(self, first: Step, step: Step) {
  require @steps.has(first),
    @steps.has(step),
    ends_of(first) == ends_of(step),
    is_outbid(step, first)
  claim @is_clear(step) or any tour: [Step] { @is_wanted(first, tour) }

  prove every path: [Leg] {
    if is_loop(path)
        and gains_beyond(path, @tolerance)
        and is_within(path, @legs)
        and path.has(step.leg) {
      any tour: [Step] { @is_wanted(first, tour) }
    }
  } by {
    if path.find(step.leg) is some(at) {
      turned = path[at..] + path[..at]
      arbitrage.starts_anywhere(path, at, @tolerance)
      prove every leg in turned { is_on_loop(leg, @legs, @tolerance) and @legs.has(leg) }
      same_ends_no_worse(@steps, @arcs.size, first, step)
      @improves(first, turned)
    }
  }
}

proof fn same_ends_no_worse(steps: [Step], size: Int, best: Step, step: Step) {
  require are_numbered(steps, size), steps.has(best), steps.has(step)
  require ends_of(best) == ends_of(step), is_outbid(step, best)
  claim is_no_worse(best.leg, step.leg)

  prove are_numbered_alike(best, step)
}

spec fn Block.best_for(self, leg: Leg) -> Step? {
  opaque
  step = try @steps.first_where(each_step => each_step.leg == leg)
  @best_legs.get(ends_of(step))
}

proof fn Block.has_best_for(self, leg: Leg) {
  require @legs.has(leg), is_on_loop(leg, @legs, @tolerance)
  claim @best_for(leg) is some(best)
    and @best_legs.get(ends_of(best)) == best
    and is_no_worse(best.leg, leg)

  if @steps.first_where(each_step => each_step.leg == leg) is some(step) {
    if @best_legs.get(ends_of(step)) is some(best) {
      same_ends_no_worse(@steps, @arcs.size, best, step)
    }
  }
}

proof fn Block.improves(self, first: Step, path: [Leg]) {
  require is_loop(path), gains_beyond(path, @tolerance), is_no_worse(first.leg, path[0])
  require every leg in path { is_on_loop(leg, @legs, @tolerance) and @legs.has(leg) }
  require path.size <= Size.max_items()
  claim any tour: [Step] { @is_wanted(first, tour) }

  tour = [first] + path[1..].map(leg => @best_for(leg) else first)
  prove every at in 1..path.size {
    @best_legs.get(ends_of(tour[at])) == tour[at] and is_no_worse(tour[at].leg, path[at])
  } by {
    @has_best_for(path[at])
  }

  arbitrage.better_bids_gain_too(path, legs_in(tour), @tolerance)
  prove @is_wanted(first, tour)
}

// If no wanted loop starts with `first`, it's on no loop at all, and nor is any step that it
// outbids.
proof fn Block.clears(self, first: Step) {
  require @steps.has(first), every tour: [Step] { not @is_wanted(first, tour) }
  claim every step in @steps {
    if ends_of(step) == ends_of(first) and is_outbid(step, first) { @is_clear(step) }
  } by {
    @some_loop_is_wanted(first, step)
  }
}

proof fn Block.clears_all(self) {
  require @best_cover.bound.total <= @allowed_gain
  claim every step in @steps { @is_clear(step) } by {
    if @best_legs.get(ends_of(step)) is some(best) {
      prove every tour: [Step] { not @is_wanted(best, tour) } by {
        if @is_wanted(best, tour) {
          @wanted_is_a_tour(best, tour)
          @best_cover.bound.is_never_beaten(@arcs, arcs_in(tour))
        }
      }

      @some_loop_is_wanted(best, step)
    }
  }
}

proof fn blocks_miss_nothing(
  loops: [Loop],
  blocks: [List<Leg>],
  quotes: [Quote],
  tolerance: Tolerance,
) {
  require every legs in blocks { convict_all(loops, legs, tolerance) }
  require every path: [Leg] {
    if is_arbitrage(path, quotes, tolerance) {
      any legs in blocks { is_within(path, legs) }
    }
  }

  claim miss_nothing(loops, quotes, tolerance)

  prove every path: [Leg] {
    if is_arbitrage(path, quotes, tolerance) {
      every leg in path { is_in_loop(leg.quote.value, loops) }
    }
  }
}

proof fn are_arbitrage(loops: [Loop], legs: [Leg], quotes: [Quote], tolerance: Tolerance) {
  require every found in loops { gains_among(found, legs, tolerance) }
  require every leg in legs { quotes.has(leg.quote.value) }
  claim every found in loops { is_arbitrage(found.legs, quotes, tolerance) }
}
