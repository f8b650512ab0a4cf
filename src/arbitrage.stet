// What counts as an arbitrage loop.
import big { Nat }
import ./cross { true_bid }
import ./fixed { Fixed, scale }
import ./fraction { Fraction }
import ./quote { Leg }

// How much a loop may gain, in hundredths of a percent.
pub data Tolerance { basis_points: Fixed }

// The most that a loop may return for one unit.
pub fn Tolerance.limit(self) -> Fraction {
  claim result.bottom() == 10_000 * scale(@basis_points.places)
  claim result.top() == result.bottom() + @basis_points.units.value()

  whole = fixed.power_of_ten(@basis_points.places).mul(Nat.from_u64(10_000))
  Fraction(whole.add(@basis_points.units), whole)
}

// Whether selling along these legs gains more than the tolerance.
pub spec fn gains_beyond(legs: [Leg], tolerance: Tolerance) -> Bool {
  gain = true_bid(legs).top - true_bid(legs).bottom
  gain * 10_000 * scale(tolerance.basis_points.places)
    > tolerance.basis_points.units.value() * true_bid(legs).bottom
}

// Legs that lead back to the currency that they started from, and gain more than the tolerance.
pub type Loop { pub readonly legs: List<Leg> }

// The only way to make a Loop, so that every one has passed this exact test.
pub fn Loop.beyond(take legs: List<Leg>, tolerance: Tolerance) -> Loop? {
  claim (result is not none) == gains_beyond(old legs, tolerance)
  claim if result is some(found) { found.legs == old legs }

  if not cross.exact_bid(legs).exceeds(tolerance.limit()) { return none }

  Loop { legs }
}
