import ./samples { number }

// The expected values are log2(x) * 2^80, rounded down, from Python's decimal module.
table Known  | text: Str              | log: i128 {
  tiny       | "0.000063"             | -16869699838292204483539265
  below_one  | "0.9999"               | -174419849613902941544
  nearly_one | "1.000000000000000001" | 1744111
  euro       | "1.0850"               | 142284575924111858069127
  two        | "2"                    | 1208925819614629174706176
  yen        | "149.51"               | 8733398803937991502433893
}

test "the bounds lie close on both sides of the logarithm" {
  known = each(Known.all)
  x = number(known.text).fraction()
  expect lower_bound(x) <= known.log < upper_bound(x)
  expect upper_bound(x) - lower_bound(x) <= 4
}

// A loose bound would still be safe, but would slow the search.
test "the bounds are close for any fraction" (top: u64, bottom: u64, shift: u8) {
  x = Fraction(Nat.from_u64(max(top, 1)).shl(shift), Nat.from_u64(max(bottom, 1)))
  expect 0 <= upper_bound(x) - lower_bound(x) <= 4
}

test "one has no margin" {
  one = number("3.7").fraction().times(number("3.70").fraction().inverse())
  expect lower_bound(one) == 0 and upper_bound(one) == 0
}

test "a number beyond a float's range, or too near 1 for a float, still has bounds" {
  zeros = "0".repeat(400)
  huge = number("1{zeros}").fraction()
  expect lower_bound(huge) >> 80 == 1328 and upper_bound(huge) >> 80 == 1328
  expect upper_bound(number("1.{zeros}1").fraction()) == 1
}
