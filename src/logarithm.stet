// Bounds on logarithms to base 2, in units of 2^-80, so that the loop search can add small numbers
// and not multiply large ones. A bound only rules loops out: exact arithmetic decides on the rest.
part logarithm_proofs

import big { Nat }
import ./cross { Ratio }
import ./fraction { Fraction }

// The logarithm of 2.
const doubling: i128 = 1 << 80

// A number above 0 and up to 4, in units of 1 / `one`.
const one: i128 = 1 << 82
type Mantissa = i128 where 0 < it <= 4 * one

// Whether the logarithm of `x` is no more than this many units.
pub spec fn log_is_at_most(x: Ratio, units: Int) -> Bool {
  opaque
  power_is_at_most(x, doubling, units)
}

// Whether `x`^`n` is no more than 2^`exponent`. A `power` is 1 unless its exponent is positive.
spec fn power_is_at_most(x: Ratio, n: Int, exponent: Int) -> Bool {
  opaque
  x.top > 0
    and x.bottom > 0
    and x.top.power(n) * Int(2).power(-exponent) <= x.bottom.power(n) * Int(2).power(exponent)
}

// Exactly 1 gives exactly 0. Otherwise a market with no spreads would look to be full of tiny
// gains, and a tolerance of 0 would have the search try every loop.
pub fn upper_bound(x: Fraction) -> i128 {
  claim log_is_at_most(Ratio { top: x.top(), bottom: x.bottom() }, result)

  if x.numerator == x.denominator { return 0 }

  // Dividing by 2^`whole` leaves a number between 1 and 4.
  whole = x.numerator.bit_length() - x.denominator.bit_length() - 1
  rest = to_mantissa(x.numerator.shl(max(-whole, 0)), x.denominator.shl(max(whole, 0)))
  log = mantissa_log(rest)
  proof whole_part_adds(Ratio { top: x.top(), bottom: x.bottom() }, whole, rest, log)
  i128(whole) * doubling + log
}

pub fn lower_bound(x: Fraction) -> i128 {
  claim log_is_at_most(Ratio { top: x.bottom(), bottom: x.top() }, -result)

  -upper_bound(x.inverse())
}

// Every rounding from here on is upward.
fn to_mantissa(top: Nat, bottom: Nat) -> Mantissa {
  claim top.value() * one <= result * bottom.value()

  division = top.shl(82).div_rem(bottom) else panic("a fraction's denominator is above zero")
  (division.quotient.to_integer().to_i128() else panic("the ratio is below 4")) + 1
}

// Each squaring doubles the logarithm, and so brings its next bit in front of the point.
fn mantissa_log(start: Mantissa) -> i128 {
  claim power_is_at_most(Ratio { top: start, bottom: one }, doubling, result)

  var x: Mantissa = start, log: i128 = 0
  for done in 0..80 {
    invariant 0 <= log < 1 << done
    invariant is_left(start, x, 1 << (80 - done), 2 * log)

    bit = Int(x > 2 * one)
    next = squared((x + bit) >> bit)
    proof next_bit(start, x, bit, (x + bit) >> bit, next, 1 << (79 - done), 2 * log)
    x = next
    log = 2 * log + bit
  }

  last = if x > 2 * one { 2 } else { 1 }
  proof last_bit(start, x, 2 * log, last)
  2 * log + last
}

// The square wouldn't fit in an i128, so it's worked out by halves.
fn squared(x: Mantissa) -> Mantissa {
  require x <= 2 * one
  claim x * x <= result * one

  high = i128(u64(x >> 41))
  low = i128(u64(x & ((1 << 41) - 1)))
  high * high + ((((high * low) << 42) + low * low + one - 1) >> 82)
}
