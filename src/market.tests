import ./samples { number, pair, quoted }

// The EUR/USD quotes cross by 100 basis points.
fn market(basis_points: Str) -> Market {
  quotes = [
    quoted("EUR/USD 1.01 1.02", 9, "high"),
    quoted("EUR/USD 0.99 1.00", 8, "low"),
    quoted("USD/JPY 100 101", 9),
    quoted("EUR/GBP 0.9 1.1", 1),
    quoted("GBP/USD 0.9 1.1", 1),
    quoted("CHF/SEK 10 10", 1),
    quoted("CHF/SEK 11 11", 1),
  ]

  Market(quotes, Tolerance { basis_points: number(basis_points) })
}

fn rate(market: Market, name: Str) -> Text? {
  market.price(pair(name), 2).map(priced => "{priced.rate.bid} {priced.rate.ask}")
}

test "a path goes around a rejected loop, even by staler quotes" {
  expect rate(market("100"), "EUR/JPY") == "101.00 103.02"
  expect rate(market("99.9"), "EUR/JPY") == "81.00 122.21"
}

test "a pair may have no rate because of a loop, or because nothing links it" {
  day = market("10")
  expect rate(day, "SEK/CHF") is none and day.links(pair("SEK/CHF"))
  expect rate(day, "EUR/CHF") is none and not day.links(pair("EUR/CHF"))
}
