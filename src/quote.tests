import ./samples { number, pair, quoted }

test "a pair is read with or without its slash, in either case" {
  expect Pair.read(each("EUR/USD", "EURUSD", "eur/usd", "EurUsd"))?.text() == "EUR/USD"
}

test "anything but two different three-letter codes is refused" {
  text = each("", "EUR", "EUR/", "EUR/EUR", "eurEUR", "EU/RUSD", "EUR/USD/JPY", "EUR/US1", "EU€USD")
  expect Pair.read(text) is none
}

fn priced(bid: Str, ask: Str) -> Quote {
  Quote("ann", pair("EUR/USD"), number(bid), number(ask), Moment.epoch())
}

test "prices are above zero, and the bid isn't above the ask" {
  expect priced("1.10", "1.1").bid.text() == "1.10"
  expect priced("0.00", "1") fails PriceError.zero
  expect priced("1", "0") fails PriceError.zero
  expect priced("1.2", "1.19999999999999999999999") fails PriceError.bid_above_ask
}

test "an inverted leg bids the inverse of the ask" {
  [forward, back] = legs_of([quoted("EUR/USD 1.25 1.6")]) else panic("a quote has two legs")
  expect (forward.from(), forward.to(), back.from(), back.to()) == ("EUR", "USD", "USD", "EUR")
  expect [forward.bid(), forward.ask(), back.bid(), back.ask()].map(
    rate => fixed.round_down(rate, 3).text()
  ) == ["1.250", "1.600", "0.625", "0.800"]
}
