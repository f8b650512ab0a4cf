import ./samples { pair, quoted }

fn links_of(names: [Str]) -> Links {
  var links = Links()
  for name in names { links.add(quoted("{name} 1 1")) }
  links
}

test "a chain links its currencies, whichever way its quotes are written" {
  var links = links_of(["EUR/GBP", "JPY/USD", "CHF/SEK", "USD/GBP"])
  expect links.has(pair(each("EUR/GBP", "GBP/EUR", "EUR/JPY", "JPY/EUR", "SEK/CHF")))
  expect not links.has(pair(each("EUR/CHF", "EUR/TRY", "MXN/TRY")))
}

test "currencies with like letters aren't mixed up" {
  var links = links_of(["AAA/ZZZ", "AAZ/AZZ"])
  expect links.has(pair("ZZZ/AAA"))
  expect not links.has(pair(each("ABA/AZZ", "AAZ/BAA", "ZAA/AZZ", "AAA/AAZ")))
}
