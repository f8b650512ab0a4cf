import ./samples { number }

// The expected values are ln(x) * 2^80, rounded down, from Python's decimal module.
table Known  | text: Str              | log: i128 {
  tiny       | "0.000063"             | -11693184879804806849476957
  below_one  | "0.9999"               | -120898626993566489385
  nearly_one | "1.000000000000000001" | 1208925
  euro       | "1.0850"               | 98624152638965609316302
  two        | "2"                    | 837963523372001241319907
  yen        | "149.51"               | 6053530757655217400311160
}

test "the bounds lie close on both sides of the logarithm" {
  known = each(Known.all)
  x = number(known.text).fraction()
  expect lower_bound(x) <= known.log < upper_bound(x)
  expect upper_bound(x) - lower_bound(x) <= max(known.log, -known.log) / 100_000_000_000 + 2
}

test "one has no margin" {
  one = number("3.7").fraction().times(number("3.70").fraction().inverse())
  expect lower_bound(one) == 0 and upper_bound(one) == 0
}

test "a number beyond a float's range, or too near 1 for a float, still has bounds" {
  zeros = "0".repeat(400)
  huge = number("1{zeros}").fraction()
  expect lower_bound(huge) >> 80 == 921 and upper_bound(huge) >> 80 == 921
  expect upper_bound(number("1.{zeros}1").fraction()) == 1
}
