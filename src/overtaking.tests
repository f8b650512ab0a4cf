import ./samples { quoted }

// The pairs of the overtaken quotes, among some that are each given by a pair and a minute.
fn overtaken(day: [(Str, u16)], lead: Lead) -> List<Text> {
  quotes = day.map(((name, minute)) => quoted("{name} 1 1", minute))
  found = find_overtaken(quotes, lead)
  quotes.filter(quote => found.has(quote)).map(quote => quote.pair.text())
}

test "a quote is overtaken by one that's more than the lead newer, either way around" {
  expect overtaken([("EUR/USD", 0), ("USD/EUR", 10)], 10m - 1us) == ["EUR/USD"]
  expect overtaken([("EUR/USD", 0), ("USD/EUR", 10)], 10m) == []
}

test "every quote of a chain has to be new enough" {
  ends: List<(Str, u16)> = [("EUR/USD", 0), ("GBP/EUR", 90), ("JPY/USD", 90)]
  expect overtaken(ends + [("GBP/JPY", 11)], 10m) == ["EUR/USD"]
  expect overtaken(ends + [("GBP/JPY", 10)], 10m) == []
  expect overtaken(ends, 10m) == []
}

test "a quote that's overtaken itself still overtakes older ones" {
  expect overtaken([("EUR/USD", 30), ("USD/EUR", 15), ("EUR/USD", 0)], 10m)
    == ["USD/EUR", "EUR/USD"]
}

test "the lead is measured from each quote, and small steps add up" {
  expect overtaken([("USD/EUR", 0), ("EUR/USD", 6), ("EUR/USD", 12)], 10m) == ["USD/EUR"]
}

test "quotes of the same time never overtake each other" {
  expect overtaken([("EUR/USD", 5), ("USD/EUR", 5)], 0s) == []
  expect overtaken([], 0s) == []
}
