import random

fn exact(text: Str) -> Fraction { (Fixed.read(text) else panic("that's a number")).fraction() }

test "a number prints as it was written" {
  text = each("0", "7", "1.0850", "0.000063", "123456789012345678901234.567890123456789012345678")
  expect Fixed.read(text)?.text() == text
}

test "anything but plain digits and one point is refused" {
  expect Fixed.read(each("", ".", "1.", ".5", "-1", "+1", "1e3", "1,5", "1.2.3", " 1", "1_0"))
    is none
}

test "what's printed reads back" (units: u64, places: u8) {
  number = Fixed { units: Nat.from_u64(units), places }
  expect Fixed.read(number.text()) == number
}

test "a number of up to 5,000 digits is read and printed digit for digit" (seed: u64) {
  var rng = random.new(seed), digits = "", units = Nat.zero()
  size = if rng.below(4) == 0 { 5_000 } else { 1 + rng.below(5_000) }
  leading_zeros = if rng.below(2) == 0 { 0 } else { rng.below(size) }
  for at in 0..size {
    digit = if at < leading_zeros { 0 } else { rng.below(10) }
    digits.add_int(digit)
    units = units.mul(Nat.from_u64(10)).add(Nat.from_u64(u64(digit)))
  }

  point = 1 + rng.below(size)
  (whole, decimals) = (digits[..point], if point == size { "" } else { ".{digits[point..]}" })
  number = Fixed { units, places: size - point }
  expect Fixed.read(whole + decimals) == number

  // Only the zeros in front are dropped, and one digit stays before the point.
  first = whole.bytes.find_where(c => c != '0') else point - 1
  expect number.text() == whole[first..] + decimals
}

test "a number of over 5,000 digits is refused, and not cut off" {
  expect Fixed.read(each("1".repeat(5_001), "1.{"0".repeat(5_000)}")) is none
}

test "rounding goes the way it's told, however near the other side is" {
  third = exact("3").inverse()
  expect round_down(third, 4).text() == "0.3333" and round_up(third, 4).text() == "0.3334"
  expect round_down(exact("1.999999999999999999999999999999"), 0).text() == "1"
  expect round_up(exact("1.000000000000000000000000000001"), 2).text() == "1.01"
}

test "a number that fits isn't moved" {
  whole = exact("3").inverse().times(exact("3.75"))
  expect round_down(whole, 3).text() == "1.250" and round_up(whole, 3).text() == "1.250"
}
