// Sets aside the standing quotes that the treasurer's options rule out, before the loop search.
import ./exclusion { Exclusion }
import ./links { Links, are_linked, carries_over, quote_links }
import ./overtaking { Lead, find_overtaken, is_overtaken, stays_linked }
import ./quote { Pair, Quote }

// Each standing quote is in one of these lists, which keep the book's order.
pub data Selection { remaining: List<Quote>, excluded: List<Quote>, overtaken: List<Quote> }

// With no lead, nothing is overtaken.
pub fn select(take standing: List<Quote>, exclusions: [Exclusion], lead: Lead?) -> Selection {
  spec kept = (old standing).filter(quote => not is_named(quote, exclusions))
  claim result.excluded == (old standing).filter(quote => is_named(quote, exclusions))
  claim result.overtaken == kept.filter(quote => gives_way(quote, kept, lead))
  claim result.remaining == kept.filter(quote => not gives_way(quote, kept, lead))

  // Overtaking never unlinks two currencies.
  claim every pair: Pair {
    if are_linked(pair.base, pair.counter, kept) {
      are_linked(pair.base, pair.counter, result.remaining)
    }
  } by {
    keeps_links(pair, kept, result.remaining, lead)
  }

  excluded = standing.filter(quote => is_excluded(quote, exclusions))
  standing.retain(quote => not is_excluded(quote, exclusions))
  after = lead else return Selection { remaining: standing, excluded, overtaken: [] }

  found = find_overtaken(standing, after)
  overtaken = standing.filter(quote => found.has(quote))
  standing.retain(quote => not found.has(quote))
  Selection { remaining: standing, excluded, overtaken }
}

spec fn is_named(quote: Quote, exclusions: [Exclusion]) -> Bool {
  any exclusion in exclusions { exclusion.matches(quote.dealer, quote.pair) }
}

spec fn gives_way(quote: Quote, quotes: [Quote], lead: Lead?) -> Bool {
  lead is some(after) and is_overtaken(quote, quotes, after)
}

fn is_excluded(quote: Quote, exclusions: [Exclusion]) -> Bool {
  exclusions.any(exclusion => exclusion.matches(quote.dealer, quote.pair))
}

// Whether the pair would have a path if no quote were set aside or rejected.
pub fn Selection.links(self, pair: Pair) -> Bool {
  claim result == are_linked(pair.base, pair.counter, @remaining + @excluded + @overtaken)

  var linked = Links()
  linked.add_all(@remaining)
  linked.add_all(@excluded)
  linked.add_all(@overtaken)
  linked.has(pair)
}

proof fn keeps_links(pair: Pair, kept: [Quote], remaining: [Quote], lead: Lead?) {
  require every quote in kept { remaining.has(quote) or gives_way(quote, kept, lead) }
  claim if are_linked(pair.base, pair.counter, kept) {
    are_linked(pair.base, pair.counter, remaining)
  }

  prove every quote in kept { are_linked(quote.pair.base, quote.pair.counter, remaining) } by {
    if lead is some(after) {
      stays_linked(quote, kept, remaining, after)
    } else {
      quote_links(quote, remaining)
    }
  }

  carries_over(pair.base, pair.counter, kept, remaining)
}
