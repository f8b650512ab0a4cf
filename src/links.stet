// Which currencies some quotes link, directly or by a chain.
import graph { UnionFind }
import ./quote { Currency, Leg, Pair, Quote }
import ./route { connects }

// Legs in a row, however many.
pub spec data Chain { legs: List<Leg> }

pub spec fn are_linked(from: Currency, to: Currency, quotes: [Quote]) -> Bool {
  any chain: Chain {
    connects(chain.legs, from, to) and every leg in chain.legs { quotes.has(leg.quote.value) }
  }
}

pub type Links { groups: UnionFind, pub readonly quotes: ProofOnly<List<Quote>> = proof_only([]) }

pub fn Links.new() -> Links {
  claim result.quotes.is_empty()

  Links { groups: UnionFind.new() }
}

pub fn Links.add(edit self, quote: Quote) {
  claim @quotes == old @quotes + [quote]

  _ = @groups.union(number(quote.pair.base), number(quote.pair.counter))
  @quotes = proof_only(@quotes + [quote])
}

// It takes `edit` because a lookup speeds up the later ones.
pub fn Links.has(edit self, pair: Pair) -> Bool {
  claim result == are_linked(pair.base, pair.counter, @quotes) and @quotes == old @quotes

  @groups.find(number(pair.base)) == @groups.find(number(pair.counter))
}

// The currency's letters, read in base 26.
fn number(currency: Currency) -> Size {
  (Int(currency[0] - 'A') * 26 + Int(currency[1] - 'A')) * 26 + Int(currency[2] - 'A')
}
