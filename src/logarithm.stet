// Bounds on natural logarithms, in units of 2^-80, so that the loop search can add small numbers
// and not multiply large ones. A bound only rules loops out: exact arithmetic decides on the rest.
import big
import ./fraction { Fraction }

const unit_bits = 80

// Thousands of times the relative error of the few float operations below.
const margin = 1e-12

// Exactly 1 gives exactly 0. Otherwise a market with no spreads would look to be full of tiny
// gains, and a tolerance of 0 would have the search try every loop.
pub fn upper_bound(x: Fraction) -> i128 {
  if x.numerator == x.denominator { return 0 }

  log = estimate(x)
  units = big.Integer.from_float((log + log.abs() * margin).ldexp(unit_bits))?.to_i128()
  (units else panic("no number in memory has a logarithm that large")) + 1
}

pub fn lower_bound(x: Fraction) -> i128 { -upper_bound(x.inverse()) }

fn estimate(x: Fraction) -> F64 {
  top = x.numerator.to_integer()
  bottom = x.denominator.to_integer()
  shift = x.numerator.bit_length() - x.denominator.bit_length()

  // Near 1, subtracting first keeps the digits that matter.
  if shift.abs() <= 1 { return ratio(top.sub(bottom), bottom).log1p() }

  ratio(top.shl(max(-shift, 0)), bottom.shl(max(shift, 0))).ln() + F64(shift) * F64(2).ln()
}

fn ratio(top: big.Integer, bottom: big.Integer) -> F64 {
  top.divide_to_float(bottom) else panic("the ratio is small")
}
