// Being linked is an equivalence, and the groups are its classes.
part of links

proof fn chain_links(legs: [Leg], from: Currency, to: Currency, quotes: [Quote]) {
  require Chain { legs }.links(from, to, quotes)
  claim are_linked(from, to, quotes)
}

proof fn links_itself(currency: Currency, quotes: [Quote]) {
  claim are_linked(currency, currency, quotes)

  chain_links([], currency, currency, quotes)
}

pub proof fn quote_links(quote: Quote, quotes: [Quote]) {
  require quotes.has(quote)
  claim are_linked(quote.pair.base, quote.pair.counter, quotes)

  leg = Leg { quote: Frozen.of(quote), is_inverted: false }
  chain_links([leg], quote.pair.base, quote.pair.counter, quotes)
}

proof fn paths_join(first: [Leg], second: [Leg], a: Currency, b: Currency, c: Currency) {
  require connects(first, a, b), connects(second, b, c)
  claim connects(first + second, a, c)

  if second.last() is some(last) {
    paths_join(first, second[..second.size - 1], a, b, last.from())
  }
}

proof fn is_transitive(a: Currency, b: Currency, c: Currency, quotes: [Quote]) {
  claim if are_linked(a, b, quotes) and are_linked(b, c, quotes) { are_linked(a, c, quotes) }

  prove every first: Chain {
    every second: Chain {
      if first.links(a, b, quotes) and second.links(b, c, quotes) { are_linked(a, c, quotes) }
    }
  } by {
    paths_join(first.legs, second.legs, a, b, c)
  }
}

proof fn path_turns_around(path: [Leg], from: Currency, to: Currency, quotes: [Quote]) {
  require Chain { legs: path }.links(from, to, quotes)
  claim are_linked(to, from, quotes)

  if path.last() is some(last) {
    path_turns_around(path[..path.size - 1], from, last.from(), quotes)
    chain_links([Leg { ..last, is_inverted: not last.is_inverted }], to, last.from(), quotes)
    is_transitive(to, last.from(), from, quotes)
  }
}

proof fn is_symmetric(a: Currency, b: Currency, quotes: [Quote]) {
  claim if are_linked(a, b, quotes) { are_linked(b, a, quotes) }

  prove every chain: Chain {
    if chain.links(a, b, quotes) { are_linked(b, a, quotes) }
  } by {
    path_turns_around(chain.legs, a, b, quotes)
  }
}

proof fn path_carries_over(path: [Leg], from: Currency, to: Currency, others: [Quote]) {
  require connects(path, from, to)
  require every leg in path {
    are_linked(leg.quote.pair.base, leg.quote.pair.counter, others)
  }

  claim are_linked(from, to, others)

  if path.last() is some(last) {
    path_carries_over(path[..path.size - 1], from, last.from(), others)
    is_symmetric(last.quote.pair.base, last.quote.pair.counter, others)
    is_transitive(from, last.from(), to, others)
  }
}

// If the others link each quote's own currencies, they link all that those quotes do.
pub proof fn carries_over(from: Currency, to: Currency, quotes: [Quote], others: [Quote]) {
  require every quote in quotes { are_linked(quote.pair.base, quote.pair.counter, others) }
  claim if are_linked(from, to, quotes) { are_linked(from, to, others) }

  prove every chain: Chain {
    if chain.links(from, to, quotes) { are_linked(from, to, others) }
  } by {
    path_carries_over(chain.legs, from, to, others)
  }
}

pub proof fn more_quotes_link(from: Currency, to: Currency, quotes: [Quote], more: [Quote]) {
  require every quote in quotes { more.has(quote) }
  claim if are_linked(from, to, quotes) { are_linked(from, to, more) }
}

proof fn numbers_differ(a: Currency, b: Currency) {
  claim if number(a) == number(b) { a == b }
}

// Groups that are merged by a quote still hold only currencies that are linked.
proof fn merged_are_linked(
  a: Currency,
  b: Currency,
  groups: UnionFind,
  quotes: [Quote],
  quote: Quote,
) {
  require joins_only_linked(groups, quotes)

  spec base = quote.pair.base
  spec counter = quote.pair.counter
  claim if group_of(a, groups) == group_of(b, groups)
      or (group_of(a, groups) == group_of(base, groups)
        and group_of(counter, groups) == group_of(b, groups))
      or (group_of(b, groups) == group_of(base, groups)
        and group_of(counter, groups) == group_of(a, groups)) {
    are_linked(a, b, quotes + [quote])
  }

  more_quotes_link(a, b, quotes, quotes + [quote])
  links_across(a, b, quotes, quote)

  // Or else the chain crosses the quote the other way.
  links_across(b, a, quotes, quote)
  is_symmetric(b, a, quotes + [quote])
}

proof fn links_across(a: Currency, b: Currency, quotes: [Quote], quote: Quote) {
  claim if are_linked(a, quote.pair.base, quotes) and are_linked(quote.pair.counter, b, quotes) {
    are_linked(a, b, quotes + [quote])
  }

  more = quotes + [quote]
  more_quotes_link(a, quote.pair.base, quotes, more)
  quote_links(quote, more)
  is_transitive(a, quote.pair.base, quote.pair.counter, more)

  more_quotes_link(quote.pair.counter, b, quotes, more)  // The counter is still linked to b.
  is_transitive(a, quote.pair.counter, b, more)          // So a is too.
}

proof fn path_stays_in_group(
  path: [Leg],
  from: Currency,
  to: Currency,
  groups: UnionFind,
  quotes: [Quote],
) {
  require joins_each(groups, quotes), Chain { legs: path }.links(from, to, quotes)
  claim group_of(from, groups) == group_of(to, groups)

  if path.last() is some(last) {
    path_stays_in_group(path[..path.size - 1], from, last.from(), groups, quotes)
  }
}

proof fn linked_share_group(a: Currency, b: Currency, groups: UnionFind, quotes: [Quote]) {
  require joins_each(groups, quotes)
  claim if are_linked(a, b, quotes) { group_of(a, groups) == group_of(b, groups) }

  prove every chain: Chain {
    if chain.links(a, b, quotes) { group_of(a, groups) == group_of(b, groups) }
  } by {
    path_stays_in_group(chain.legs, a, b, groups, quotes)
  }
}
