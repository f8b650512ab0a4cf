import ./samples { exclusion, pair }

test "an address in any case names all of that dealer's quotes, and nobody else's" {
  named = exclusion(each("ann@x", "ANN@X"))
  expect named.matches("ann@x", pair(each("EUR/USD", "GBP/JPY")))
  expect not named.matches(each("bob@x", "ann@xy", "joann@x"), pair("EUR/USD"))
}

test "a pair in any form names the dealer's quotes for it, either way around" {
  named = exclusion(each("ann@x:EUR/USD", "Ann@x:usdeur"))
  expect named.matches("ann@x", pair(each("EUR/USD", "USD/EUR")))
  expect not named.matches("ann@x", pair(each("EUR/JPY", "JPY/EUR", "USD/JPY", "JPY/USD")))
  expect not named.matches("bob@x", pair("EUR/USD"))
}

test "an address may have colons of its own" {
  dealer = each("\"a:b\"@x", "\"a:eurusd\"@x", "a@[ipv6:::1]", "mailto:a@x")
  expect exclusion(dealer).matches(dealer, pair("GBP/JPY"))
  expect exclusion("{dealer}:GBP/JPY").matches(dealer, pair("GBP/JPY"))
  expect not exclusion("{dealer}:EUR/USD").matches(dealer, pair("GBP/JPY"))
}

test "a missing address is refused" { expect Exclusion.read(each("", ":EUR/USD")) is none }

test "a badly written pair isn't taken to mean the whole dealer" {
  expect not exclusion(each("ann@x:", "ann@x:EUR", "ann@x:EUR/EUR"))
    .matches("ann@x", pair("EUR/USD"))
}
