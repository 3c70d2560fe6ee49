// Exact fractions of any size, the coefficients that most callers want.

import big { Integer }
import ./ring { Field, Ring }

// A fraction in lowest terms, so that equal fractions have equal fields.
pub type Rational { pub readonly numerator: Integer, pub readonly denominator: Integer }
  where denominator.sign() > 0

Rational is Equal

// Makes a fraction from small numbers, as in Rational(3) or Rational(-1, 2).
pub fn Rational.new(numerator: Int, denominator: Int = 1) -> Rational {
  require denominator != 0

  in_lowest_terms(Integer.from_int(numerator), Integer.from_int(denominator))
}

// Makes a fraction from numbers of any size, or returns none if the denominator is zero.
pub fn Rational.of(numerator: Integer, denominator: Integer) -> Rational? {
  if denominator.is_zero() { none } else { in_lowest_terms(numerator, denominator) }
}

pub Rational is Ring, Field {
  fn zero() -> Rational { Rational(0) }
  fn one() -> Rational { Rational(1) }
  fn is_zero(self) -> Bool { @numerator.is_zero() }

  fn add(self, other: Rational) -> Rational {
    numerator = @numerator.mul(other.denominator).add(other.numerator.mul(@denominator))
    in_lowest_terms(numerator, @denominator.mul(other.denominator))
  }

  fn neg(self) -> Rational {
    Rational { numerator: @numerator.neg(), denominator: @denominator }
  }

  fn mul(self, other: Rational) -> Rational {
    in_lowest_terms(@numerator.mul(other.numerator), @denominator.mul(other.denominator))
  }

  fn div(self, divisor: Rational) -> Rational? {
    Rational.of(@numerator.mul(divisor.denominator), @denominator.mul(divisor.numerator))
  }
}

Rational is Shown {
  fn text(self) -> Text {
    if @denominator.to_int() == 1 { "{@numerator}" } else { "{@numerator}/{@denominator}" }
  }
}

fn in_lowest_terms(take numerator: Integer, take denominator: Integer) -> Rational {
  require not denominator.is_zero()

  // The factor has the denominator's sign, which leaves the new denominator positive.
  gcd = numerator.magnitude.gcd(denominator.magnitude)
  factor = Integer.from_sign_and_magnitude(denominator.negative, gcd)
  if factor.to_int() == 1 { return Rational { numerator, denominator } }
  Rational {
    numerator: without_factor(numerator, factor),
    denominator: without_factor(denominator, factor),
  }
}

fn without_factor(number: Integer, factor: Integer) -> Integer {
  division = number.div_rem_truncated(factor) else panic("a common factor is never zero")
  if not division.remainder.is_zero() { panic("a common factor divides exactly") }
  division.quotient
}
