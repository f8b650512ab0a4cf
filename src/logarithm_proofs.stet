// The laws of logarithms, in terms of whole powers.
part of logarithm

pub proof fn logs_add(x: Ratio, a: Int, y: Ratio, b: Int) {
  require log_is_at_most(x, a), log_is_at_most(y, b)
  claim log_is_at_most(x.times(y), a + b)

  powers_multiply(x, a, y, b, doubling)
}

pub proof fn log_of_reduced(x: Ratio, factor: Int, units: Int) {
  require factor > 0,
    log_is_at_most(Ratio { top: x.top * factor, bottom: x.bottom * factor }, units)
  claim log_is_at_most(x, units)

  power_of_smaller(x, Ratio { top: x.top * factor, bottom: x.bottom * factor }, doubling, units)
}

pub proof fn no_log_is_no_gain(x: Ratio, units: Int) {
  require log_is_at_most(x, units), units <= 0
  claim x.top <= x.bottom

  small_power_is_no_gain(x, doubling, units)
}

proof fn small_power_is_no_gain(x: Ratio, n: Int, exponent: Int) {
  require power_is_at_most(x, n, exponent), exponent <= 0, n > 0
  claim x.top <= x.bottom

  if x.top > x.bottom { power_grows_with_base(x.bottom, x.top, n - 1) }
}

proof fn powers_multiply(x: Ratio, a: Int, y: Ratio, b: Int, n: Int) {
  require power_is_at_most(x, n, a), power_is_at_most(y, n, b)
  claim power_is_at_most(x.times(y), n, a + b)

  power_of_product(x.top, y.top, n)
  power_of_product(x.bottom, y.bottom, n)
  cross.products_keep_order(raised(x, n), two_to(a), raised(y, n), two_to(b))
  twos_multiply(a, b)
  cross.order_is_transitive(raised(x.times(y), n), two_to(a).times(two_to(b)), two_to(a + b))
}

proof fn power_of_smaller(x: Ratio, y: Ratio, n: Int, exponent: Int) {
  require x.is_at_most(y), power_is_at_most(y, n, exponent)
  claim power_is_at_most(x, n, exponent)

  // Raising both sides to the power keeps their order.
  power_grows_with_base(x.top * y.bottom, y.top * x.bottom, n)
  power_of_product(x.top, y.bottom, n)
  power_of_product(y.top, x.bottom, n)
  cross.order_is_transitive(raised(x, n), raised(y, n), two_to(exponent))
}

spec fn raised(x: Ratio, n: Int) -> Ratio {
  Ratio { top: x.top.power(n), bottom: x.bottom.power(n) }
}

spec fn two_to(n: Int) -> Ratio { Ratio { top: Int(2).power(n), bottom: Int(2).power(-n) } }

proof fn twos_multiply(a: Int, b: Int) {
  claim two_to(a).times(two_to(b)).is_at_most(two_to(a + b))

  power_of_sum(2, max(a, 0), max(b, 0))
  power_of_sum(2, max(-a, 0), max(-b, 0))
  power_of_sum(2, max(a, 0) + max(b, 0), max(-a - b, 0))
  power_of_sum(2, max(a + b, 0), max(-a, 0) + max(-b, 0))
}

proof fn power_of_two_to(whole: Int, n: Int) {
  require n >= 0
  claim power_is_at_most(two_to(whole), n, whole * n)

  power_of_power(2, max(whole, 0), n)
  power_of_power(2, max(-whole, 0), n)
}

// Taking a power of two out of a number takes its exponent out of the logarithm.
proof fn power_of_scaled(x: Ratio, whole: Int, rest: Ratio, n: Int, exponent: Int) {
  require n >= 0, x.is_at_most(two_to(whole).times(rest)), power_is_at_most(rest, n, exponent)
  claim power_is_at_most(x, n, whole * n + exponent)

  power_of_two_to(whole, n)
  powers_multiply(two_to(whole), whole * n, rest, exponent, n)
  power_of_smaller(x, two_to(whole).times(rest), n, whole * n + exponent)
}

proof fn whole_part_adds(x: Ratio, whole: Int, rest: Int, log: Int) {
  require x.top > 0, x.bottom > 0, rest > 0
  require x.top * big.power(2, max(-whole, 0)) * one
    <= rest * (x.bottom * big.power(2, max(whole, 0)))
  require power_is_at_most(Ratio { top: rest, bottom: one }, doubling, log)
  claim log_is_at_most(x, whole * doubling + log)

  powers_agree(max(whole, 0))
  power_of_scaled(x, whole, Ratio { top: rest, bottom: one }, doubling, log)
}

proof fn powers_agree(n: Int) { claim big.power(2, n) == Int(2).power(n) }

// Whether the logarithm of `start` is at most `known` times `n` units, plus that of `x`^`n`.
spec fn is_left(start: Int, x: Int, n: Int, known: Int) -> Bool {
  every rest in 0..=2 * n {
    if power_is_at_most(Ratio { top: x, bottom: one }, n, rest) {
      power_is_at_most(Ratio { top: start, bottom: one }, doubling, known * n + rest)
    }
  }
}

proof fn last_bit(start: Int, x: Int, known: Int, last: Int) {
  require is_left(start, x, 1, known)
  require 0 < x, (last == 1 and x <= 2 * one) or (last == 2 and x <= 4 * one)
  claim power_is_at_most(Ratio { top: start, bottom: one }, doubling, known + last)

  prove power_is_at_most(Ratio { top: x, bottom: one }, 1, last)
}

proof fn next_bit(start: Int, x: Int, bit: Int, halved: Int, next: Int, n: Int, known: Int) {
  require is_left(start, x, 2 * n, known)
  require 0 < x, 0 < n, 0 <= bit <= 1, x <= halved * (bit + 1), halved * halved <= next * one
  claim is_left(start, next, n, 2 * (known + bit))

  root = Ratio { top: halved, bottom: one }
  prove every rest in 0..=2 * n {
    if power_is_at_most(Ratio { top: next, bottom: one }, n, rest) {
      power_is_at_most(Ratio { top: start, bottom: one }, doubling, 2 * (known + bit) * n + rest)
    }
  } by {
    power_of_smaller(root.times(root), Ratio { top: next, bottom: one }, n, rest)
    power_of_square(root, n, rest)
    power_of_scaled(Ratio { top: x, bottom: one }, bit, root, 2 * n, rest)
  }
}

proof fn power_of_square(x: Ratio, n: Int, exponent: Int) {
  require x.top > 0, x.bottom > 0, n >= 0, power_is_at_most(x.times(x), n, exponent)
  claim power_is_at_most(x, 2 * n, exponent)

  power_of_product(x.top, x.top, n)
  power_of_product(x.bottom, x.bottom, n)
  power_of_sum(x.top, n, n)
  power_of_sum(x.bottom, n, n)
}
