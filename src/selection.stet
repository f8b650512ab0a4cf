// Sets aside the standing quotes that the treasurer's options rule out, before loops are looked
// for.
import ./exclusion { Exclusion }
import ./links { Links }
import ./quote { Pair, Quote }

// Each standing quote is in one of these lists, which keep the book's order.
pub data Selection { remaining: List<Quote>, excluded: List<Quote> }

pub fn select(take standing: List<Quote>, exclusions: [Exclusion]) -> Selection {
  claim result.excluded == (old standing).filter(quote => is_excluded(quote, exclusions))
  claim result.remaining == (old standing).filter(quote => not is_excluded(quote, exclusions))

  excluded = standing.filter(quote => is_excluded(quote, exclusions))
  standing.retain(quote => not is_excluded(quote, exclusions))
  Selection { remaining: standing, excluded }
}

fn is_excluded(quote: Quote, exclusions: [Exclusion]) -> Bool {
  exclusions.any(exclusion => exclusion.matches(quote.dealer, quote.pair))
}

// Whether the pair would have a path if no quote were set aside or rejected.
pub fn Selection.links(self, pair: Pair) -> Bool {
  var linked = Links()
  for quote in @remaining { linked.add(quote) }
  for quote in @excluded { linked.add(quote) }
  linked.has(pair)
}
