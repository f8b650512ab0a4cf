// Which currencies some quotes link, directly or by a chain.
part links_proofs

import graph { UnionFind }
import ./quote { Currency, Leg, Pair, Quote }
import ./route { connects }

// Legs in a row, however many.
pub spec data Chain { legs: List<Leg> }

pub spec fn Chain.links(self, from: Currency, to: Currency, quotes: [Quote]) -> Bool {
  connects(@legs, from, to) and every leg in @legs { quotes.has(leg.quote.value) }
}

pub spec fn are_linked(from: Currency, to: Currency, quotes: [Quote]) -> Bool {
  opaque
  any chain: Chain { chain.links(from, to, quotes) }
}

pub type Links { groups: UnionFind, pub readonly quotes: ProofOnly<List<Quote>> = proof_only([]) }
  claim joins_each(@groups, @quotes) and joins_only_linked(@groups, @quotes)

spec fn group_of(currency: Currency, groups: UnionFind) -> Int {
  groups.smallest_in_set(number(currency))
}

spec fn joins_each(groups: UnionFind, quotes: [Quote]) -> Bool {
  every quote in quotes {
    group_of(quote.pair.base, groups) == group_of(quote.pair.counter, groups)
  }
}

spec fn joins_only_linked(groups: UnionFind, quotes: [Quote]) -> Bool {
  every a: Currency {
    every b: Currency {
      if group_of(a, groups) == group_of(b, groups) { are_linked(a, b, quotes) }
    }
  }
}

pub fn Links.new() -> Links {
  claim result.quotes.is_empty()

  prove every a: Currency {
    every b: Currency {
      if number(a) == number(b) { are_linked(a, b, []) }
    }
  } by {
    numbers_differ(a, b)
    links_itself(a, [])
  }

  Links { groups: UnionFind.new() }
}

pub fn Links.add(edit self, quote: Quote) {
  claim @quotes == old @quotes + [quote]

  _ = @groups.union(number(quote.pair.base), number(quote.pair.counter))
  @quotes = proof_only(@quotes + [quote])
  prove every a: Currency {
    every b: Currency {
      if group_of(a, @groups) == group_of(b, @groups) { are_linked(a, b, @quotes) }
    }
  } by {
    merged_are_linked(a, b, old @groups, old @quotes, quote)
  }
}

pub fn Links.add_all(edit self, quotes: [Quote]) {
  claim @quotes == old @quotes + quotes

  for quote in quotes { @add(quote) }
}

// It takes `edit` because a lookup speeds up the later ones.
pub fn Links.has(edit self, pair: Pair) -> Bool {
  claim result == are_linked(pair.base, pair.counter, @quotes) and @quotes == old @quotes

  proof linked_share_group(pair.base, pair.counter, @groups, @quotes)
  @groups.find(number(pair.base)) == @groups.find(number(pair.counter))
}

// The currency's letters, read in base 26.
fn number(currency: Currency) -> Size {
  (Int(currency[0] - 'A') * 26 + Int(currency[1] - 'A')) * 26 + Int(currency[2] - 'A')
}
