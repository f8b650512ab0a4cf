// Finds the quotes that the market has moved on from: those whose currencies much newer ones link.
import ./links { Links, are_linked, carries_over, more_quotes_link, quote_links }
import ./quote { Quote }

// How much newer than a quote those that overtake it have to be. Exactly this much isn't enough.
pub type Lead = Duration where it >= 0s

pub spec fn is_overtaken(quote: Quote, quotes: [Quote], lead: Lead) -> Bool {
  are_linked(quote.pair.base, quote.pair.counter, newer_than(quote, quotes, lead))
}

spec fn newer_than(quote: Quote, quotes: [Quote], lead: Lead) -> [Quote] {
  quotes.filter(other => other.time.micros() > quote.time.micros() + lead.micros())
}

pub fn find_overtaken(quotes: [Quote], lead: Lead) -> Set<Quote> {
  claim every quote: Quote {
    result.has(quote) == (quotes.has(quote) and is_overtaken(quote, quotes, lead))
  }

  // Whatever is new enough to overtake one quote is new enough for all the older ones.
  newest_first = quotes.sorted_by(quote => -quote.time.micros())
  var newer = Links(), newer_count = 0, overtaken = Set<Quote>()
  for at, quote in newest_first {
    invariant every done: Quote {
      overtaken.has(done) == (newest_first[..at].has(done) and is_overtaken(done, quotes, lead))
    }

    while newest_first[newer_count].time - quote.time > lead {
      invariant 0 <= newer_count <= at and newer.quotes == newest_first[..newer_count]
      invariant every other in newer.quotes { other.time - quote.time > lead }

      newer.add(newest_first[newer_count])
      newer_count += 1
    }

    spec all_newer = newer_than(quote, quotes, lead)
    proof more_quotes_link(quote.pair.base, quote.pair.counter, newer.quotes, all_newer)
    proof more_quotes_link(quote.pair.base, quote.pair.counter, all_newer, newer.quotes)
    if newer.has(quote.pair) { overtaken.add(quote) }
  }

  overtaken
}

// The quotes that overtake one may be overtaken in turn, but only by newer ones, so that ends.
pub proof fn stays_linked(quote: Quote, quotes: [Quote], remaining: [Quote], lead: Lead) {
  require quotes.has(quote)
  require every other in quotes { remaining.has(other) or is_overtaken(other, quotes, lead) }
  claim are_linked(quote.pair.base, quote.pair.counter, remaining)
  decreases (1 << 59) - quote.time.micros()

  if remaining.has(quote) {
    quote_links(quote, remaining)
  } else {
    newer = newer_than(quote, quotes, lead)
    prove every other in newer { are_linked(other.pair.base, other.pair.counter, remaining) } by {
      stays_linked(other, quotes, remaining, lead)
    }

    carries_over(quote.pair.base, quote.pair.counter, newer, remaining)
  }
}
