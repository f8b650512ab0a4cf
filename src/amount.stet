// What an amount of a pair's first currency comes to in its second.
import ./cross { Ratio, true_ask, true_bid }
import ./fixed { Fixed, scale }
import ./quote { Leg }

// Money has two decimal places, in every currency.
const places: Size = 2

pub type Amount = Fixed
  where not it.units.is_zero() and it.places <= places,
    "must be above zero, with at most two digits after the point"

// Selling `amount` brings `proceeds`, and buying it takes `cost`.
pub data Conversion { amount: Fixed, proceeds: Fixed, cost: Fixed }

// It starts from the legs and not from the printed rate, whose rounding the amount would multiply.
pub fn convert(amount: Amount, path: [Leg]) -> Conversion {
  claim result.amount.places == 2 and result.proceeds.places == 2 and result.cost.places == 2
  claim result.amount.equals(amount)

  // Each is the exact product, rounded once against the treasurer.
  claim result.proceeds.is_floor_of(
    amount.units.value() * true_bid(path).top,
    scale(amount.places) * true_bid(path).bottom,
  )
  claim result.cost.is_ceiling_of(
    amount.units.value() * true_ask(path).top,
    scale(amount.places) * true_ask(path).bottom,
  )

  // Buying is never free, and selling it straight back never shows a profit.
  claim result.cost.units.value() > 0
  claim result.proceeds.units.value() <= result.cost.units.value()

  exact = amount.fraction()
  proceeds = fixed.round_down(exact.times(cross.exact_bid(path)), places)
  cost = fixed.round_up(exact.times(cross.exact_ask(path)), places)

  // The bid is at most the ask, and neither multiplying nor rounding swaps them.
  spec given = Ratio { top: exact.top(), bottom: exact.bottom() }
  proof cross.spread_is_never_negative(path)
  proof cross.products_keep_order(given, given, true_bid(path), true_ask(path))
  proof rounding_keeps_order(
    given.times(true_bid(path)),
    given.times(true_ask(path)),
    proceeds,
    cost,
  )
  Conversion { amount: fixed.round_down(exact, places), proceeds, cost }
}

proof fn rounding_keeps_order(low: Ratio, high: Ratio, floor: Fixed, ceiling: Fixed) {
  require low.is_at_most(high), floor.places == ceiling.places
  require floor.is_floor_of(low.top, low.bottom), ceiling.is_ceiling_of(high.top, high.bottom)
  claim floor.units.value() <= ceiling.units.value()
}
