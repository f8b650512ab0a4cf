// What counts as an arbitrage loop.
part arbitrage_proofs

import big { Nat }
import ./cross { Ratio, leg_bid, true_bid }
import ./fixed { Fixed, scale }
import ./fraction { Fraction }
import ./quote { Leg, Quote }

// How much a loop may gain, in hundredths of a percent.
pub data Tolerance { basis_points: Fixed }

// The most that a loop may return for one unit.
pub fn Tolerance.limit(self) -> Fraction {
  claim result.bottom() == 10_000 * scale(@basis_points.places)
  claim result.top() == result.bottom() + @basis_points.units.value()

  whole = fixed.power_of_ten(@basis_points.places).mul(Nat.from_u64(10_000))
  Fraction(whole.add(@basis_points.units), whole)
}

// Whether selling along these legs gains more than the tolerance.
pub spec fn gains_beyond(legs: [Leg], tolerance: Tolerance) -> Bool {
  opaque
  gain = true_bid(legs).top - true_bid(legs).bottom
  gain * 10_000 * scale(tolerance.basis_points.places)
    > tolerance.basis_points.units.value() * true_bid(legs).bottom
}

// Whether each leg starts where the last one ended, the first included, and no currency is visited
// twice.
pub spec fn is_loop(legs: [Leg]) -> Bool {
  legs.size > 0
    and legs[legs.size - 1].to() == legs[0].from()
    and (every at in 1..legs.size { legs[at - 1].to() == legs[at].from() })
    and every at in 0..legs.size {
      every earlier in 0..at { legs[earlier].from() != legs[at].from() }
    }
}

// Whether the path is a loop of these quotes that gains more than the tolerance.
pub spec fn is_arbitrage(path: [Leg], quotes: [Quote], tolerance: Tolerance) -> Bool {
  is_loop(path)
    and gains_beyond(path, tolerance)
    and every leg in path { quotes.has(leg.quote.value) }
}

pub spec fn is_in_loop(quote: Quote, loops: [Loop]) -> Bool {
  any found in loops {
    any leg in found.legs { leg.quote.value == quote }
  }
}

// Whether these loops have every quote of every arbitrage loop.
pub spec fn miss_nothing(loops: [Loop], quotes: [Quote], tolerance: Tolerance) -> Bool {
  every path: [Leg] {
    if is_arbitrage(path, quotes, tolerance) {
      every leg in path { is_in_loop(leg.quote.value, loops) }
    }
  }
}

// Legs that lead back to the currency that they started from, and gain more than the tolerance.
pub type Loop { pub readonly legs: List<Leg> }
  claim is_loop(@legs)

// The only way to make a Loop, so that every one has passed this exact test.
pub fn Loop.beyond(take legs: List<Leg>, tolerance: Tolerance) -> Loop? {
  claim (result is not none) == (is_loop(old legs) and gains_beyond(old legs, tolerance))
  claim if result is some(found) { found.legs == old legs }

  if not goes_around_once(legs) { return none }
  if not cross.exact_bid(legs).exceeds(tolerance.limit()) { return none }

  Loop { legs }
}

fn goes_around_once(legs: [Leg]) -> Bool {
  claim result == is_loop(legs)

  for at, leg in legs {
    before = legs[if at == 0 { legs.size - 1 } else { at - 1 }]
    if before.to() != leg.from() { return false }
    if legs[..at].any(earlier => earlier.from() == leg.from()) { return false }
  }

  not legs.is_empty()
}
