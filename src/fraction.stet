// Exact fractions of any size, for the products and inverses of rates.
import big { Nat }

// A fraction above zero. It isn't reduced, so use `exceeds` and not `==` to compare values.
pub type Fraction { pub readonly numerator: Nat, pub readonly denominator: Nat }
  claim @numerator.value() > 0 and @denominator.value() > 0

pub spec fn Fraction.top(self) -> Int { @numerator.value() }
pub spec fn Fraction.bottom(self) -> Int { @denominator.value() }

pub fn Fraction.new(take numerator: Nat, take denominator: Nat) -> Fraction {
  proved require numerator.value() > 0 and denominator.value() > 0
  claim result.top() == numerator.value() and result.bottom() == denominator.value()

  Fraction { numerator, denominator }
}

pub fn Fraction.one() -> Fraction {
  claim result.top() == 1 and result.bottom() == 1

  Fraction(Nat.from_u64(1), Nat.from_u64(1))
}

pub fn Fraction.times(self, other: Fraction) -> Fraction {
  claim result.top() == @top() * other.top() and result.bottom() == @bottom() * other.bottom()

  Fraction(@numerator.mul(other.numerator), @denominator.mul(other.denominator))
}

pub fn Fraction.inverse(self) -> Fraction {
  claim result.top() == @bottom() and result.bottom() == @top()

  Fraction(@denominator, @numerator)
}

pub fn Fraction.exceeds(self, other: Fraction) -> Bool {
  claim result == (@top() * other.bottom() > other.top() * @bottom())

  @numerator.mul(other.denominator).compare(other.numerator.mul(@denominator)) > 0
}
