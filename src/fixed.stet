// Fixed-point decimals with any number of places, as sheets give them and the report prints them.
import big { Nat }
import ./fraction { Fraction }

// The number `units` / 10^`places`.
pub data Fixed { units: Nat, places: Size }

pub Fixed is Shown, FromText {
  misfit = "must be a decimal number, such as 2.5"

  fn text(self) -> Text {
    claim @is_written_as(result.bytes)

    digits = @units.decimal().pad_start(@places + 1, '0')
    prove are_digits(digits.bytes) and value_of_digits(digits.bytes, 10) == @units.value() by {
      padding_keeps_value(@units.value(), digits.size - decimal(@units.value()).size)
    }

    if @places == 0 { return digits }

    point = digits.size - @places
    proof digits_join(digits.bytes[..point], digits.bytes[point..])
    "{digits[..point]}.{digits[point..]}"
  }

  // Reads digits, with at most one point between them. Signs, exponents and commas are refused.
  fn read(text: Str) -> Fixed? {
    claim if result is some(number) { number.is_written_as(text.bytes) }

    // Nothing else is refused, short of 5,000 digits.
    claim every number: Fixed {
      if number.is_written_as(text.bytes) and text.size - min(number.places, 1) <= 5_000 {
        result is not none
      }
    }

    (whole, after_point) = text.cut('.')
    if whole.is_empty() or after_point == "" { return none }

    decimals = after_point else ""
    proof digits_join(whole.bytes, decimals.bytes)
    Fixed { units: try Nat.parse_decimal("{whole}{decimals}"), places: decimals.size }
  }
}

spec fn are_digits(text: [u8]) -> Bool {
  text.size > 0 and every c in text { '0' <= c <= '9' }
}

// Whether the text is this number's whole part, and then any places that it has, after a point.
pub spec fn Fixed.is_written_as(self, text: [u8]) -> Bool {
  if @places == 0 {
    return are_digits(text) and @units.value() == value_of_digits(text, 10)
  }

  point = text.size - @places - 1
  if point < 0 or text[point] != '.' { return false }

  whole = text[..point]
  decimals = text[point + 1..]
  are_digits(whole)
    and are_digits(decimals)
    and @units.value()
      == value_of_digits(whole, 10) * scale(@places) + value_of_digits(decimals, 10)
}

// How many units make 1.
pub spec fn scale(places: Size) -> Int {
  claim result > 0

  big.power(10, places)
}

pub fn power_of_ten(places: Size) -> Nat {
  claim result.value() == scale(places)

  Nat.from_u64(10).pow(places)
}

// Whether they're the same number, such as 10 and 10.0, which `==` tells apart.
pub fn Fixed.equals(self, other: Fixed) -> Bool {
  claim result == (@units.value() * scale(other.places) == other.units.value() * scale(@places))

  @units.mul(power_of_ten(other.places)).compare(other.units.mul(power_of_ten(@places))) == 0
}

pub fn Fixed.fraction(self) -> Fraction {
  proved require @units.value() > 0
  claim result.top() == @units.value() and result.bottom() == scale(@places)

  Fraction(@units, power_of_ten(@places))
}

// Whether this is the largest number of its places that isn't above `top` / `bottom`.
pub spec fn Fixed.is_floor_of(self, top: Int, bottom: Int) -> Bool {
  @units.value() * bottom <= top * scale(@places) < (@units.value() + 1) * bottom
}

// Whether this is the smallest number of its places that isn't below `top` / `bottom`.
pub spec fn Fixed.is_ceiling_of(self, top: Int, bottom: Int) -> Bool {
  (@units.value() - 1) * bottom < top * scale(@places) <= @units.value() * bottom
}

pub fn round_down(exact: Fraction, places: Size) -> Fixed {
  claim result.places == places and result.is_floor_of(exact.top(), exact.bottom())

  Fixed { units: in_units(exact, places).quotient, places }
}

pub fn round_up(exact: Fraction, places: Size) -> Fixed {
  claim result.places == places and result.is_ceiling_of(exact.top(), exact.bottom())

  division = in_units(exact, places)
  carry = Nat.from_u64(if division.remainder.is_zero() { 0 } else { 1 })
  Fixed { units: division.quotient.add(carry), places }
}

fn in_units(exact: Fraction, places: Size) -> big.NatDivision {
  exact.numerator.mul(power_of_ten(places)).div_rem(exact.denominator)
    else panic("a fraction's denominator is above zero")
}

proof fn digits_join(left: [u8], right: [u8]) {
  claim value_of_digits(left + right, 10)
    == value_of_digits(left, 10) * big.power(10, right.size) + value_of_digits(right, 10)

  if right.size > 0 { digits_join(left, right[..right.size - 1]) }
}

proof fn padding_keeps_value(n: Int, zeros: Int) {
  require n >= 0
  claim value_of_digits(repeated_byte('0', zeros) + decimal(n), 10) == n

  prove value_of_digits(repeated_byte('0', zeros), 10) == 0

  digits_join(repeated_byte('0', zeros), decimal(n))
}
