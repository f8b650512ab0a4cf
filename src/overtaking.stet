// Finds the quotes that the market has moved on from: those whose currencies much newer ones link.
import ./links { Links, are_linked }
import ./quote { Quote }

// How much newer than a quote those that overtake it have to be. Exactly this much isn't enough.
pub type Lead = Duration where it >= 0s

pub spec fn is_overtaken(quote: Quote, quotes: [Quote], lead: Lead) -> Bool {
  newer = quotes.filter(other => other.time - quote.time > lead)
  are_linked(quote.pair.base, quote.pair.counter, newer)
}

pub fn find_overtaken(quotes: [Quote], lead: Lead) -> Set<Quote> {
  claim every quote: Quote {
    result.has(quote) == (quotes.has(quote) and is_overtaken(quote, quotes, lead))
  }

  // Whatever is new enough to overtake one quote is new enough for all the older ones.
  newest_first = quotes.sorted_by(quote => -quote.time.micros())
  var newer = Links(), newer_count = 0, overtaken = Set<Quote>()
  for quote in newest_first {
    while newest_first[newer_count].time - quote.time > lead {
      newer.add(newest_first[newer_count])
      newer_count += 1
    }

    if newer.has(quote.pair) { overtaken.add(quote) }
  }

  overtaken
}
