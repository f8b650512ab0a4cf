import ./samples { forward, inverted }

fn shown(legs: [Leg], places: Size) -> Text {
  rate = rate_along(legs, places)
  "{rate.bid} {rate.ask}"
}

test "bids multiply with bids, and asks with asks" {
  legs = [forward("EUR/USD 1.0850 1.0852"), forward("USD/JPY 149.51 149.54")]
  expect shown(legs, 6) == "162.218350 162.280808"
  expect shown(legs, 2) == "162.21 162.29"
}

test "an inverted leg divides by the other side" {
  legs = [forward("EUR/USD 1.0850 1.0852"), inverted("GBP/USD 1.2700 1.2703")]
  expect shown(legs, 6) == "0.854128 0.854489"
}

test "nothing is rounded on the way" {
  expect shown([inverted("USD/EUR 3 3"), forward("USD/JPY 3 3")], 2) == "1.00 1.00"

  nearly_one = "1.00000000000000000000000000000000000001"
  legs = [forward("EUR/USD {nearly_one} {nearly_one}"), forward("USD/JPY 2 2")]
  expect shown(legs, 2) == "2.00 2.01"
}

test "a rate below the last place bids zero" {
  expect shown([inverted("USD/IDR 15800 15810")], 2) == "0.00 0.01"
}
