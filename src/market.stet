// The day's quotes with their arbitrage loops set aside, and the rates that the rest give.
import ./arbitrage { Loop, Tolerance, is_arbitrage, is_in_loop, miss_nothing }
import ./cross { CrossRate, true_ask, true_bid }
import ./links { Links, are_linked }
import ./loop_search
import ./quote { Leg, Pair, Quote }
import ./route { connects, is_as_fresh }

pub type Market {
  pub readonly quotes: List<Quote>,
  pub readonly tolerance: ProofOnly<Tolerance>,
  pub readonly loops: List<Loop>,
  accepted: List<Leg>,
}
  // Only a loop of the day's quotes that gains more than the tolerance is flagged.
  claim every found in @loops { is_arbitrage(found.legs, @quotes, @tolerance) }
  // Every quote on such a loop is in one that's flagged.
  claim miss_nothing(@loops, @quotes, @tolerance)
  claim every leg: Leg { @accepted.has(leg) == is_accepted(leg, @quotes, @loops) }

// Whether the quote is on some loop that gains too much, whatever the search found.
spec fn Market.is_tainted(self, quote: Quote) -> Bool {
  any path: [Leg] {
    is_arbitrage(path, @quotes, @tolerance) and any leg in path { leg.quote.value == quote }
  }
}

spec fn is_accepted(leg: Leg, quotes: [Quote], loops: [Loop]) -> Bool {
  quotes.has(leg.quote.value) and not is_in_loop(leg.quote.value, loops)
}

// Whether the path links the pair by the day's quotes, and none of them is tainted.
spec fn Market.is_sound(self, path: [Leg], pair: Pair) -> Bool {
  connects(path, pair.base, pair.counter) and every leg in path {
    @quotes.has(leg.quote.value) and not @is_tainted(leg.quote.value)
  }
}

pub fn Market.new(quotes: [Quote], tolerance: Tolerance) -> Market {
  claim result.quotes == quotes and result.tolerance == tolerance

  // The rejected quotes are just the tainted ones, so the accepted paths are just the sound ones.
  claim every quote: Quote { is_in_loop(quote, result.loops) == result.is_tainted(quote) }

  loops = loop_search.find_loops(quotes, tolerance)
  rejected = quotes_in(loops)
  accepted = quote.legs_of(quotes.filter(each_quote => not rejected.has(each_quote)))
  Market { quotes, tolerance: proof_only(tolerance), loops, accepted }
}

fn quotes_in(loops: [Loop]) -> Set<Quote> {
  claim every quote: Quote { result.has(quote) == is_in_loop(quote, loops) }

  var quotes = Set<Quote>()
  for found in loops {
    for leg in found.legs { quotes.add(leg.quote.value) }
  }

  quotes
}

pub data Priced { path: List<Leg>, rate: CrossRate }

// Returns none if no accepted path links the pair's currencies.
pub fn Market.price(self, pair: Pair, places: Size) -> Priced? {
  // Arbitrage never gets into a rate.
  claim if result is some(priced) { @is_sound(priced.path, pair) }

  // If any sound path exists, there's a rate, and that path is no fresher than the chosen one.
  claim every other: [Leg] {
    if @is_sound(other, pair) { result is some(priced) and is_as_fresh(priced.path, other) }
  }

  // The rate is the path's exact product, rounded once against the treasurer.
  claim if result is some(Priced { path, rate }) {
    rate.bid.places == places and rate.bid.is_floor_of(true_bid(path).top, true_bid(path).bottom)
  }

  claim if result is some(Priced { path, rate }) {
    rate.ask.places == places and rate.ask.is_ceiling_of(true_ask(path).top, true_ask(path).bottom)
  }

  claim if result is some(priced) {
    priced.rate.bid.units.value() <= priced.rate.ask.units.value()
  }

  path = try route.freshest_path(@accepted, pair)
  Priced { rate: cross.rate_along(path, places), path }
}

// Whether the pair would have a path if no quote were rejected.
pub fn Market.links(self, pair: Pair) -> Bool {
  claim result == are_linked(pair.base, pair.counter, @quotes)

  var linked = Links()
  linked.add_all(@quotes)
  linked.has(pair)
}
