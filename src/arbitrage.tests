import ./samples { forward, number }

// Whether these pairs make a Loop, when each is sold at 2.
fn is_flagged(pairs: Str) -> Bool {
  legs = pairs.words().map(name => forward("{name} 2 2"))
  Loop.beyond(legs, Tolerance { basis_points: number("10") }) is not none
}

test "legs that lead back to their start make a loop" {
  expect is_flagged(each("EUR/USD USD/EUR", "EUR/USD USD/JPY JPY/EUR"))
}

table NoLoop  | pairs: Str {
  empty       | ""
  one_leg     | "USD/JPY"
  open        | "EUR/USD USD/JPY"
  broken      | "EUR/USD GBP/JPY JPY/EUR"
  twice_round | "EUR/USD USD/EUR EUR/USD USD/EUR"
  two_loops   | "EUR/USD USD/JPY JPY/USD USD/EUR"
}

test "legs that aren't one simple round trip make no loop, however large their product is" {
  expect not is_flagged(each(NoLoop.all).pairs)
}
