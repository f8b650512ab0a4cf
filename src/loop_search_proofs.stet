// Why the search misses no loop.
part of loop_search

spec fn ends_of(step: Step) -> (Size, Size) { (step.arc.from, step.arc.to) }

spec fn can_stay_put(arcs: Arcs) -> Bool {
  every node, exits in arcs { exits.has(Arc { from: node, to: node, gain: 0 }) }
}

// Whether this is a loop that gains too much, by taking `first` and then only best legs.
spec fn Block.is_wanted(self, first: Step, tour: [Step]) -> Bool {
  opaque
  tour.size > 0
    and tour[0] == first
    and (every at in 1..tour.size { @best_legs.get(ends_of(tour[at])) == tour[at] })
    and is_loop(legs_in(tour))
    and gains_beyond(legs_in(tour), @tolerance)
}

// In numbers, a wanted loop is a tour that gains more than is allowed.
proof fn Block.wanted_is_a_tour(self, first: Step, tour: [Step]) {
  require @steps.has(first), @is_wanted(first, tour)
  claim is_tour_with(@arcs, arcs_in(tour), first.arc) and arcs_in(tour).first() == first.arc
  claim gain_of(arcs_in(tour)) > @allowed_gain

  prove every step in tour { @steps.has(step) }

  numbered_loop_is_a_tour(@steps, @arcs.size, tour)
  prove log_is_at_most(true_bid(legs_in(tour)), gain_of(arcs_in(tour)))
  gain_shows_in_log(legs_in(tour), @tolerance, gain_of(arcs_in(tour)), @allowed_gain)
  prove every arc in arcs_in(tour) { arc == first.arc or is_listed(@arcs, arc) }
}

proof fn numbered_loop_is_a_tour(steps: [Step], size: Int, tour: [Step]) {
  require are_numbered(steps, size), is_loop(legs_in(tour)), every step in tour { steps.has(step) }
  claim is_tour(arcs_in(tour), size) and is_closed(arcs_in(tour))

  prove every a in tour {
    every b in tour { are_numbered_alike(a, b) }
  }

  prove every at in 0..tour.size {
    every earlier in 0..at { tour[earlier].arc.from != tour[at].arc.from }
  } by {
    prove are_numbered_alike(tour[earlier], tour[at])
    prove legs_in(tour)[earlier].from() != legs_in(tour)[at].from()
  }
}

proof fn gain_shows_in_log(legs: [Leg], tolerance: Tolerance, gain: Int, allowed: Int) {
  require gains_beyond(legs, tolerance),
    log_is_at_most(true_bid(legs), gain),
    is_within_tolerance(allowed, tolerance)
  claim gain > allowed

  logarithm.logs_add(true_bid(legs), gain, inverse_limit(tolerance), -allowed)
  if gain <= allowed {
    logarithm.no_log_is_no_gain(true_bid(legs).times(inverse_limit(tolerance)), gain - allowed)
  }
}

spec fn inverse_limit(tolerance: Tolerance) -> Ratio {
  whole = 10_000 * scale(tolerance.basis_points.places)
  Ratio { top: whole, bottom: whole + tolerance.basis_points.units.value() }
}

spec fn is_within_tolerance(gain: Int, tolerance: Tolerance) -> Bool {
  log_is_at_most(inverse_limit(tolerance), -gain)
}

// Whether the stops are the nodes that the tour visits after its first.
spec fn has_stops(tour: [Step], stops: [Size]) -> Bool {
  stops.size + 1 == tour.size and every at, stop in stops { stop == tour[at + 1].arc.from }
}

// Whether the tour takes the best leg from each stop to the next.
spec fn Block.follows(self, first: Step, stops: [Size], tour: [Step]) -> Bool {
  every at, stop in stops {
    tour.get(at + 1) is some(step)
      and @best_legs.get((stop, stops.get(at + 1) else first.arc.from)) == step
  }
}

// Whether every loop that's wanted is still among those that these covers stand for.
spec fn Block.are_waiting(self, first: Step, covers: [Cover]) -> Bool {
  every tour: [Step] {
    if @is_wanted(first, tour) {
      any cover in covers { cover.has_above(@arcs, arcs_in(tour), @allowed_gain) }
    }
  }
}
