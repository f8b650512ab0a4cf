// The rate along a run of legs: an exact product, and then one rounding.
import ./fixed { Fixed, scale }
import ./fraction { Fraction }
import ./quote { Leg }

// A fraction for claims, which is worked out from the digits on the sheets.
pub spec data Ratio { top: Int, bottom: Int }

pub spec fn Ratio.times(self, other: Ratio) -> Ratio {
  Ratio { top: @top * other.top, bottom: @bottom * other.bottom }
}

spec fn ratio(price: Fixed) -> Ratio {
  Ratio { top: price.units.value(), bottom: scale(price.places) }
}

spec fn inverse(price: Fixed) -> Ratio {
  Ratio { top: scale(price.places), bottom: price.units.value() }
}

pub spec fn leg_bid(leg: Leg) -> Ratio {
  if leg.is_inverted { inverse(leg.quote.ask) } else { ratio(leg.quote.bid) }
}

spec fn leg_ask(leg: Leg) -> Ratio {
  if leg.is_inverted { inverse(leg.quote.bid) } else { ratio(leg.quote.ask) }
}

pub spec fn true_bid(legs: [Leg]) -> Ratio {
  last = legs.last() else return Ratio { top: 1, bottom: 1 }
  true_bid(legs[..legs.size - 1]).times(leg_bid(last))
}

pub spec fn true_ask(legs: [Leg]) -> Ratio {
  last = legs.last() else return Ratio { top: 1, bottom: 1 }
  true_ask(legs[..legs.size - 1]).times(leg_ask(last))
}

pub fn exact_bid(legs: [Leg]) -> Fraction {
  claim result.top() == true_bid(legs).top and result.bottom() == true_bid(legs).bottom

  var product = Fraction.one()
  for at, leg in legs {
    invariant product.top() == true_bid(legs[..at]).top
    invariant product.bottom() == true_bid(legs[..at]).bottom

    product = product.times(leg.bid())
  }

  product
}

pub fn exact_ask(legs: [Leg]) -> Fraction {
  claim result.top() == true_ask(legs).top and result.bottom() == true_ask(legs).bottom

  var product = Fraction.one()
  for at, leg in legs {
    invariant product.top() == true_ask(legs[..at]).top
    invariant product.bottom() == true_ask(legs[..at]).bottom

    product = product.times(leg.ask())
  }

  product
}

pub data CrossRate { bid: Fixed, ask: Fixed }

pub fn rate_along(legs: [Leg], places: Size) -> CrossRate {
  claim result.bid.places == places and result.ask.places == places
  claim result.bid.is_floor_of(true_bid(legs).top, true_bid(legs).bottom)
  claim result.ask.is_ceiling_of(true_ask(legs).top, true_ask(legs).bottom)
  claim result.bid.units.value() <= result.ask.units.value()

  proof spread_is_never_negative(legs)
  CrossRate {
    bid: fixed.round_down(exact_bid(legs), places),
    ask: fixed.round_up(exact_ask(legs), places),
  }
}

pub spec fn Ratio.is_at_most(self, other: Ratio) -> Bool {
  @top > 0
    and @bottom > 0
    and other.top > 0
    and other.bottom > 0
    and @top * other.bottom <= other.top * @bottom
}

pub proof fn spread_is_never_negative(legs: [Leg]) {
  claim true_bid(legs).is_at_most(true_ask(legs))

  if legs.last() is some(leg) {
    before = legs[..legs.size - 1]
    spread_is_never_negative(before)
    products_keep_order(true_bid(before), true_ask(before), leg_bid(leg), leg_ask(leg))
  }
}

pub proof fn products_keep_order(a: Ratio, b: Ratio, c: Ratio, d: Ratio) {
  require a.is_at_most(b), c.is_at_most(d)
  claim a.times(c).is_at_most(b.times(d))
}

pub proof fn order_is_transitive(a: Ratio, b: Ratio, c: Ratio) {
  require a.is_at_most(b), b.is_at_most(c)
  claim a.is_at_most(c)
}
