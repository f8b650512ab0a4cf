fn exact(text: Str) -> Fraction { (Fixed.read(text) else panic("that's a number")).fraction() }

test "a number prints as it was written" {
  text = each("0", "7", "1.0850", "0.000063", "123456789012345678901234.567890123456789012345678")
  expect Fixed.read(text)?.text() == text
}

test "anything but plain digits and one point is refused" {
  expect Fixed.read(each("", ".", "1.", ".5", "-1", "+1", "1e3", "1,5", "1.2.3", " 1", "1_0"))
    is none
}

test "what's printed reads back" (units: u64, places: u8) {
  number = Fixed { units: Nat.from_u64(units), places }
  expect Fixed.read(number.text()) == number
}

test "rounding goes the way it's told, however near the other side is" {
  third = exact("3").inverse()
  expect round_down(third, 4).text() == "0.3333" and round_up(third, 4).text() == "0.3334"
  expect round_down(exact("1.999999999999999999999999999999"), 0).text() == "1"
  expect round_up(exact("1.000000000000000000000000000001"), 2).text() == "1.01"
}

test "a number that fits isn't moved" {
  whole = exact("3").inverse().times(exact("3.75"))
  expect round_down(whole, 3).text() == "1.250" and round_up(whole, 3).text() == "1.250"
}
