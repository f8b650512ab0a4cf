// The quotes that still stand. A dealer's later quote for a pair replaces their earlier ones, or
// else any move in the market during the day would look like arbitrage.
import ./quote { Pair, Quote }

pub type Book { latest: Map<(Text, Pair), Standing> }

// A dealer's latest quotes for a pair. There are several only if they have the same time.
data Standing { time: Moment, quotes: Set<Quote> = Set() }

pub fn Book.new() -> Book { Book { latest: Map() } }

pub fn Book.add(edit self, take quote: Quote) {
  edit standing = @latest.get_or_insert((quote.dealer, quote.pair), Standing { time: quote.time })
  if quote.time > standing.time { standing = Standing { time: quote.time } }
  if quote.time == standing.time { standing.quotes.add(quote) }
}

// They're sorted, so that no tie is settled by the order of the mail.
pub fn Book.quotes(self) -> List<Quote> {
  @latest.values()
    .flat_map(standing => standing.quotes.keys())
    .sorted_by(quote => (quote.pair.text(), quote.dealer, quote.bid.text(), quote.ask.text()))
}
