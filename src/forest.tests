import ./quote { legs_of }
import ./samples { quoted }

fn split(pairs: Str) -> List<Text> {
  legs = legs_of(pairs.words().map(name => quoted("{name} 1 1")))
  blocks(legs).map(block => {
    block.filter(leg => leg.is_inverted).map(leg => leg.quote.pair.text()).join(" ")
  })
}

test "quotes that only hang off a hub are blocks of their own" {
  expect split("").is_empty()
  expect split("USD/JPY USD/TRY JPY/USD EUR/GBP") == ["USD/JPY JPY/USD", "USD/TRY", "EUR/GBP"]
}

test "rings that share one currency are apart" {
  expect split("EUR/USD USD/JPY JPY/EUR USD/CAD CAD/MXN MXN/BRL BRL/USD")
    == ["EUR/USD USD/JPY JPY/EUR", "USD/CAD CAD/MXN MXN/BRL BRL/USD"]
}

test "rings that share two currencies are one block" {
  pairs = "USD/JPY EUR/JPY USD/TRY EUR/TRY USD/ZAR EUR/ZAR"
  expect split(pairs) == [pairs]
}
