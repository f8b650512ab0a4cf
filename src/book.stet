// The quotes that still stand. A dealer's later quote for a pair replaces their earlier ones, or
// else any move in the market during the day would look like arbitrage.
import ./exclusion { Exclusion }
import ./quote { Pair, Quote }

pub type Book {
  pub readonly as_of: Moment?,  // A quote that's stamped after this neither stands nor replaces.
  latest: Map<(Text, Pair), Standing>,
  too_late: Set<(Text, Pair)> = Set(),  // the dealer and pair of each quote after `as_of`
  pub readonly received: ProofOnly<List<Quote>> = proof_only([]),  // every quote that was added
}
  claim every key, standing in @latest {
    is_in_time(standing.time, @as_of)
      and (any quote in @received {
        (quote.dealer, quote.pair) == key and quote.time == standing.time
      })
      and every quote: Quote {
        standing.quotes.has(quote)
          == (@received.has(quote)
            and (quote.dealer, quote.pair) == key
            and quote.time == standing.time)
      }
  }
  claim every quote in @received {
    if is_in_time(quote.time, @as_of) {
      @latest.get((quote.dealer, quote.pair)) is some(standing) and quote.time <= standing.time
    } else {
      @too_late.has((quote.dealer, quote.pair))
    }
  }
  claim every key in @too_late {
    any quote in @received { (quote.dealer, quote.pair) == key }
  }
  claim every method { @as_of == old @as_of }

spec fn is_in_time(time: Moment, as_of: Moment?) -> Bool {
  if as_of is some(limit) { time <= limit }
}

spec fn Book.is_replaced(self, quote: Quote) -> Bool {
  any later in @received {
    later.dealer == quote.dealer
      and later.pair == quote.pair
      and later.time > quote.time
      and is_in_time(later.time, @as_of)
  }
}

spec fn Book.stands(self, quote: Quote) -> Bool {
  @received.has(quote) and is_in_time(quote.time, @as_of) and not @is_replaced(quote)
}

// A dealer's latest quotes for a pair. There are several only if they have the same time.
data Standing { time: Moment, quotes: Set<Quote> = Set() }

pub fn Book.new(as_of: Moment? = none) -> Book {
  claim result.received.is_empty() and result.as_of == as_of

  Book { as_of, latest: Map() }
}

pub fn Book.add(edit self, take quote: Quote) {
  claim @received == old @received + [old quote]

  @received = proof_only(@received + [quote])
  if @as_of is some(limit) and quote.time > limit {
    @too_late.add((quote.dealer, quote.pair))
    return
  }

  edit standing = @latest.get_or_insert((quote.dealer, quote.pair), Standing { time: quote.time })
  if quote.time > standing.time { standing = Standing { time: quote.time } }
  if quote.time == standing.time { standing.quotes.add(quote) }
}

// Whether the exclusion matches any quote that was added, even one that doesn't stand.
pub fn Book.has_match(self, exclusion: Exclusion) -> Bool {
  claim result == any quote in @received { exclusion.matches(quote.dealer, quote.pair) }

  @latest.any(((dealer, pair), _) => exclusion.matches(dealer, pair))
    or @too_late.any(((dealer, pair)) => exclusion.matches(dealer, pair))
}

// They're sorted, so that no tie is settled by the order of the mail.
pub fn Book.quotes(self) -> List<Quote> {
  claim every quote: Quote { result.has(quote) == @stands(quote) }

  groups = @latest.values()
  quotes = groups.flat_map(standing => standing.quotes.keys())
  prove every quote in quotes {
    any standing in groups { standing.quotes.has(quote) }
  }

  prove every quote in quotes { @stands(quote) }
  prove every quote in @received {
    not @stands(quote) or any standing in groups { standing.quotes.has(quote) }
  }

  prove every quote in @received { not @stands(quote) or quotes.has(quote) }
  quotes.sorted_by(quote => (quote.pair.text(), quote.dealer, quote.bid.text(), quote.ask.text()))
}
