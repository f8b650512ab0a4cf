// Currencies, dealers' quotes, and the legs that paths and loops are made of.
import ./fixed { Fixed, scale }
import ./fraction { Fraction }

pub type Currency = Text where it.size == 3 and it.bytes.all(letter => letter is 'A'..='Z')

// A rate for a pair is the price of one unit of `base`, in `counter`.
pub data Pair { base: Currency, counter: Currency } where base != counter

pub Pair is Shown, FromText {
  misfit = "must be two different currencies, such as EUR/USD"

  fn text(self) -> Text { "{@base}/{@counter}" }

  // Reads EUR/USD or EURUSD, in either case.
  fn read(text: Str) -> Pair? {
    (left, right) = text.cut('/')
    first = if right is none { left.first_bytes(3) } else { left }
    base = try Currency.of(first.upper_ascii())
    counter = try Currency.of((right else left[first.size..]).upper_ascii())
    if base == counter { return none }

    Pair { base, counter }
  }
}

// The dealer buys the pair's base currency at `bid`, and sells it at `ask`.
pub type Quote {
  pub readonly dealer: Text,
  pub readonly pair: Pair,
  pub readonly bid: Fixed,
  pub readonly ask: Fixed,
  pub readonly time: Moment,
}
  claim @bid.units.value() > 0 and @ask.units.value() > 0
  claim @bid.units.value() * scale(@ask.places) <= @ask.units.value() * scale(@bid.places)

pub type PriceError = zero | bid_above_ask

pub fn Quote.new(dealer: Str, pair: Pair, bid: Fixed, ask: Fixed, time: Moment) -> Quote {
  if bid.units.is_zero() or ask.units.is_zero() { fail PriceError.zero }
  if bid.fraction().exceeds(ask.fraction()) { fail PriceError.bid_above_ask }

  Quote { dealer, pair, bid, ask, time }
}

// One step of a path or a loop: from a quote's base to its counter, or back if it's inverted.
pub data Leg { quote: Frozen<Quote>, is_inverted: Bool }

// The claims about loops rest on these two, so each says what it gives.
pub fn Leg.from(self) -> read Currency {
  claim (result == @quote.pair.base) == not @is_inverted
  claim (result == @quote.pair.counter) == @is_inverted

  if @is_inverted { @quote.pair.counter } else { @quote.pair.base }
}

pub fn Leg.to(self) -> read Currency {
  claim (result == @quote.pair.base) == @is_inverted
  claim (result == @quote.pair.counter) == not @is_inverted

  if @is_inverted { @quote.pair.base } else { @quote.pair.counter }
}

// What the treasurer gets in `to` for selling one unit of `from`.
pub fn Leg.bid(self) -> Fraction {
  if @is_inverted { @quote.ask.fraction().inverse() } else { @quote.bid.fraction() }
}

// What the treasurer pays in `to` for buying one unit of `from`.
pub fn Leg.ask(self) -> Fraction {
  if @is_inverted { @quote.bid.fraction().inverse() } else { @quote.ask.fraction() }
}

pub spec fn is_within(path: [Leg], legs: [Leg]) -> Bool {
  every leg in path { legs.has(leg) }
}

// Both ways to use each quote.
pub fn legs_of(quotes: [Quote]) -> List<Leg> {
  claim every leg: Leg { result.has(leg) == quotes.has(leg.quote.value) }

  var legs = List<Leg>()
  for each_quote in quotes {
    quote = Frozen.of(each_quote)
    legs.push(Leg { quote, is_inverted: false })
    legs.push(Leg { quote, is_inverted: true })
  }

  legs
}
