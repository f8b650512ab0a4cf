import ./samples { forward, inverted, number }

fn shown(amount: Str, path: [Leg]) -> Text {
  converted = convert(number(amount), path)
  "{converted.amount} {converted.proceeds} {converted.cost}"
}

test "a sale is rounded down and a purchase up, however near the other side is" {
  expect shown("1", [forward("EUR/USD 1.0899 1.0901")]) == "1.00 1.08 1.10"
}

test "nothing is rounded on the way" {
  expect shown("3", [inverted("USD/EUR 3 3")]) == "3.00 1.00 1.00"
  expect shown("0.01", [inverted("USD/EUR 3 3"), forward("USD/JPY 300 600")]) == "0.01 1.00 2.00"
}

test "a sale can bring nothing, but a purchase always costs something" {
  expect shown("0.5", [inverted("USD/IDR 15800 15810")]) == "0.50 0.00 0.01"
}
