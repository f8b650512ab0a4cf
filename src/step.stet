// Legs in numbers, for the loop search: currencies as nodes, and bids as logarithms.
import ./bound { Arc, gain_of, is_closed }
import ./cross { Ratio, leg_bid, true_bid }
import ./forest { Forest }
import ./fraction { Fraction }
import ./logarithm { log_is_at_most }
import ./quote { Leg }

// A leg, and the same in numbers.
pub data Step { leg: Leg, arc: Arc }

pub spec fn legs_in(steps: [Step]) -> [Leg] { steps.map(step => step.leg) }
pub spec fn arcs_in(steps: [Step]) -> [Arc] { steps.map(step => step.arc) }

// Whether each currency has a node of its own, below `size`.
pub spec fn are_numbered(steps: [Step], size: Int) -> Bool {
  opaque
  every a in steps {
    a.arc.from < size and a.arc.to < size and every b in steps { are_numbered_alike(a, b) }
  }
}

pub spec fn are_numbered_alike(a: Step, b: Step) -> Bool {
  (a.arc.from == b.arc.from) == (a.leg.from() == b.leg.from())
    and (a.arc.to == b.arc.from) == (a.leg.to() == b.leg.from())
    and (a.arc.to == b.arc.to) == (a.leg.to() == b.leg.to())
}

// Whether the gains around any loop of these add up to at least the logarithm of what it returns.
pub spec fn never_understate(steps: [Step]) -> Bool {
  opaque
  every tour: [Step] {
    if is_closed(arcs_in(tour)) and every step in tour { steps.has(step) } {
      log_is_at_most(true_bid(legs_in(tour)), gain_of(arcs_in(tour)))
    }
  }
}

// Each bid is measured against the rate that the tree gives for the same two currencies. Those
// rates cancel around a loop, and what's left is often exactly 1, whose logarithm is exact.
pub fn steps_of(legs: [Leg], tree: Forest) -> List<Step> {
  claim legs_in(result) == legs
  claim are_numbered(result, tree.entries.size)
  claim never_understate(result)

  var per_root = List<Fraction>()
  for entry in tree.entries {
    per_root.push(match entry {
      some(leg) => per_root[tree.number(leg.from())].times(leg.bid())
      none => Fraction.one()
    })
  }

  steps = legs.map(leg => measure(leg, tree, per_root))
  prove every tour: [Step] {
    if is_closed(arcs_in(tour)) and every step in tour { steps.has(step) } {
      log_is_at_most(true_bid(legs_in(tour)), gain_of(arcs_in(tour)))
    }
  } by {
    rates_cancel(tour, per_root)
  }

  steps
}

fn measure(leg: Leg, tree: Forest, per_root: [Fraction]) -> Step {
  claim result.leg == leg and is_measured(result, per_root)
  claim tree.has_number(leg.from(), result.arc.from) and tree.has_number(leg.to(), result.arc.to)

  from = tree.number(leg.from())
  to = tree.number(leg.to())
  relative = per_root[from].times(leg.bid()).times(per_root[to].inverse())
  Step { leg, arc: Arc { from, to, gain: logarithm.upper_bound(relative) } }
}

spec fn relative(from: Fraction, bid: Ratio, to: Fraction) -> Ratio {
  Ratio { top: from.top() * bid.top * to.bottom(), bottom: from.bottom() * bid.bottom * to.top() }
}

spec fn is_measured(step: Step, per_root: [Fraction]) -> Bool {
  opaque
  per_root.get(step.arc.from) is some(from)
    and per_root.get(step.arc.to) is some(to)
    and log_is_at_most(relative(from, leg_bid(step.leg), to), step.arc.gain)
}

proof fn rates_cancel(tour: [Step], per_root: [Fraction]) {
  require is_closed(arcs_in(tour)), every step in tour { is_measured(step, per_root) }
  claim log_is_at_most(true_bid(legs_in(tour)), gain_of(arcs_in(tour)))

  gains_add_up(tour, per_root)
  home = per_root[tour[0].arc.from]
  logarithm.log_of_reduced(
    true_bid(legs_in(tour)),
    home.top() * home.bottom(),
    gain_of(arcs_in(tour)),
  )
}

proof fn gains_add_up(chain: [Step], per_root: [Fraction]) {
  require chain.size > 0, every step in chain { is_measured(step, per_root) }
  require every at in 1..chain.size { chain[at - 1].arc.to == chain[at].arc.from }
  claim per_root.get(chain[0].arc.from) is some(from)
    and per_root.get(chain[chain.size - 1].arc.to) is some(to)
    and log_is_at_most(relative(from, true_bid(legs_in(chain)), to), gain_of(arcs_in(chain)))

  before = chain[..chain.size - 1]
  last = chain[chain.size - 1]

  // The last step multiplies the return by its bid, and adds its gain.
  prove legs_in(chain)[..before.size] == legs_in(before)
  prove gain_of(arcs_in(chain)) == gain_of(arcs_in(before)) + last.arc.gain
  prove true_bid(legs_in(chain)) == true_bid(legs_in(before)).times(leg_bid(last.leg))
  if before.size > 0 {
    gains_add_up(before, per_root)
    middle_cancels(
      per_root[chain[0].arc.from],
      true_bid(legs_in(before)),
      gain_of(arcs_in(before)),
      per_root[last.arc.from],
      leg_bid(last.leg),
      last.arc.gain,
      per_root[last.arc.to],
    )
  }
}

proof fn middle_cancels(
  from: Fraction,
  x: Ratio,
  a: Int,
  middle: Fraction,
  y: Ratio,
  b: Int,
  to: Fraction,
) {
  require log_is_at_most(relative(from, x, middle), a), log_is_at_most(relative(middle, y, to), b)
  claim log_is_at_most(relative(from, x.times(y), to), a + b)

  logarithm.logs_add(relative(from, x, middle), a, relative(middle, y, to), b)
  whole = relative(from, x.times(y), to)
  factor = middle.top() * middle.bottom()
  logarithm.log_of_reduced(whole, factor, a + b)
}
