// Fixed-point decimals with any number of places, as sheets give them and the report prints them.
import big { Nat }
import ./fraction { Fraction }

// The number `units` / 10^`places`.
pub data Fixed { units: Nat, places: Size }

pub Fixed is Shown, FromText {
  misfit = "must be a decimal number, such as 2.5"

  fn text(self) -> Text {
    digits = @units.decimal().pad_start(@places + 1, '0')
    if @places == 0 { return digits }

    point = digits.size - @places
    "{digits[..point]}.{digits[point..]}"
  }

  // Reads digits, with at most one point between them. Signs, exponents and commas are refused.
  fn read(text: Str) -> Fixed? {
    (whole, after_point) = text.cut('.')
    if whole.is_empty() or after_point == "" { return none }

    decimals = after_point else ""
    Fixed { units: try Nat.parse_decimal("{whole}{decimals}"), places: decimals.size }
  }
}

// How many units make 1.
pub spec fn scale(places: Size) -> Int {
  claim result > 0

  big.power(10, places)
}

pub fn power_of_ten(places: Size) -> Nat {
  claim result.value() == scale(places)

  Nat.from_u64(10).pow(places)
}

pub fn Fixed.fraction(self) -> Fraction {
  proved require @units.value() > 0
  claim result.top() == @units.value() and result.bottom() == scale(@places)

  Fraction(@units, power_of_ten(@places))
}

// Whether this is the largest number of its places that isn't above `top` / `bottom`.
pub spec fn Fixed.is_floor_of(self, top: Int, bottom: Int) -> Bool {
  @units.value() * bottom <= top * scale(@places) < (@units.value() + 1) * bottom
}

// Whether this is the smallest number of its places that isn't below `top` / `bottom`.
pub spec fn Fixed.is_ceiling_of(self, top: Int, bottom: Int) -> Bool {
  (@units.value() - 1) * bottom < top * scale(@places) <= @units.value() * bottom
}

pub fn round_down(exact: Fraction, places: Size) -> Fixed {
  claim result.places == places and result.is_floor_of(exact.top(), exact.bottom())

  Fixed { units: in_units(exact, places).quotient, places }
}

pub fn round_up(exact: Fraction, places: Size) -> Fixed {
  claim result.places == places and result.is_ceiling_of(exact.top(), exact.bottom())

  division = in_units(exact, places)
  carry = Nat.from_u64(if division.remainder.is_zero() { 0 } else { 1 })
  Fixed { units: division.quotient.add(carry), places }
}

fn in_units(exact: Fraction, places: Size) -> big.NatDivision {
  exact.numerator.mul(power_of_ten(places)).div_rem(exact.denominator)
    else panic("a fraction's denominator is above zero")
}
