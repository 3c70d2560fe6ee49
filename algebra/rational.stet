// Exact fractions of any size, the coefficients that most callers want.

import big { Integer }
import ./fraction { Fraction, equal_ratios, negated_ratio, product_of_ratios, ratio, sum_of_ratios }
import ./ring { Field, Ring }

// A fraction in lowest terms, so that equal fractions have equal fields.
pub type Rational { pub readonly numerator: Integer, pub readonly denominator: Integer }
  where denominator.sign() > 0

Rational is Equal

// Makes a fraction from small numbers, as in Rational(3) or Rational(-1, 2).
pub fn Rational.new(numerator: Int, denominator: Int = 1) -> Rational {
  require denominator != 0
  claim result.is_ratio_of(numerator, denominator)
  claim if denominator > 0 { result.number() == ratio(numerator, denominator) }

  in_lowest_terms(Integer.from_int(numerator), Integer.from_int(denominator))
}

// Makes a fraction from numbers of any size, or returns none if the denominator is zero.
pub fn Rational.of(numerator: Integer, denominator: Integer) -> Rational? {
  claim (result is none) == (denominator.value() == 0)
  claim if result is some(found) { found.is_ratio_of(numerator.value(), denominator.value()) }

  if denominator.is_zero() { none } else { in_lowest_terms(numerator, denominator) }
}

spec fn Rational.top(self) -> Int { @numerator.value() }

spec fn Rational.bottom(self) -> Int {
  claim result > 0

  @denominator.value()
}

spec fn Rational.is_ratio_of(self, top: Int, bottom: Int) -> Bool {
  @top() * bottom == top * @bottom()
}

pub Rational is Ring, Field {
  spec fn number(self) -> Fraction {
    opaque
    ratio(@top(), @bottom())
  }

  spec fn stands_for_numbers() -> Bool { true }

  fn zero() -> Rational { Rational(0) }
  fn one() -> Rational { Rational(1) }

  fn is_zero(self) -> Bool { @numerator.is_zero() }

  fn add(self, other: Rational) -> Rational {
    proof sum_of_ratios(@top(), @bottom(), other.top(), other.bottom())
    if @is_long() or other.is_long() { return long_sum(self, other) }
    numerator = @numerator.mul(other.denominator).add(other.numerator.mul(@denominator))
    in_lowest_terms(numerator, @denominator.mul(other.denominator))
  }

  fn neg(self) -> Rational {
    proof negated_ratio(@top(), @bottom())
    Rational { numerator: @numerator.neg(), denominator: @denominator }
  }

  fn mul(self, other: Rational) -> Rational {
    proof product_of_ratios(@top(), @bottom(), other.top(), other.bottom())
    if @is_long() or other.is_long() { return long_product(self, other) }
    in_lowest_terms(@numerator.mul(other.numerator), @denominator.mul(other.denominator))
  }

  fn div(self, divisor: Rational) -> Rational? {
    quotient =
      try Rational.of(@numerator.mul(divisor.denominator), @denominator.mul(divisor.numerator))
    proof {
      product_of_ratios(quotient.top(), quotient.bottom(), divisor.top(), divisor.bottom())
      equal_ratios(
        quotient.top() * divisor.top(),
        quotient.bottom() * divisor.bottom(),
        @top(),
        @bottom(),
      )
    }

    quotient
  }

  fn is_swollen(self) -> Bool {
    max(@numerator.magnitude.bit_length(), @denominator.magnitude.bit_length()) > 2048
  }
}

Rational is Shown {
  fn text(self) -> Text {
    if @denominator.to_int() == 1 { "{@numerator}" } else { "{@numerator}/{@denominator}" }
  }
}

// Most of the time for long fractions goes on gcds, and two of half the length take half as long as
// one. So these cancel before they multiply, which leaves nothing to cancel after (Knuth, 4.5.1).
// For short fractions that's only more work.
fn Rational.is_long(self) -> Bool { @denominator.magnitude.bit_length() > 128 }

fn long_sum(a: Rational, b: Rational) -> Rational {
  claim result.number()
      == ratio(a.top() * b.bottom() + b.top() * a.bottom(), a.bottom() * b.bottom()) by {
    equal_ratios(
      result.top(),
      result.bottom(),
      a.top() * b.bottom() + b.top() * a.bottom(),
      a.bottom() * b.bottom(),
    )
  }

  common = a.denominator.magnitude.gcd(b.denominator.magnitude).to_integer()
  (a_rest, b_rest) = (without_factor(a.denominator, common), without_factor(b.denominator, common))
  part = in_lowest_terms(a.numerator.mul(b_rest).add(b.numerator.mul(a_rest)), common)
  Rational { numerator: part.numerator, denominator: part.denominator.mul(a_rest).mul(b_rest) }
}

fn long_product(a: Rational, b: Rational) -> Rational {
  claim result.number() == ratio(a.top() * b.top(), a.bottom() * b.bottom()) by {
    equal_ratios(result.top(), result.bottom(), a.top() * b.top(), a.bottom() * b.bottom())
  }

  left = in_lowest_terms(copy a.numerator, copy b.denominator)
  right = in_lowest_terms(copy b.numerator, copy a.denominator)
  Rational {
    numerator: left.numerator.mul(right.numerator),
    denominator: left.denominator.mul(right.denominator),
  }
}

fn in_lowest_terms(take numerator: Integer, take denominator: Integer) -> Rational {
  require not denominator.is_zero()
  spec top = old numerator.value()
  spec bottom = old denominator.value()
  claim result.is_ratio_of(top, bottom)
  claim if bottom > 0 { result.number() == ratio(top, bottom) } by {
    equal_ratios(result.top(), result.bottom(), top, bottom)
  }

  // The factor has the denominator's sign, which leaves the new denominator positive.
  gcd = numerator.magnitude.gcd(denominator.magnitude)
  factor = Integer.from_sign_and_magnitude(denominator.negative, gcd)
  if factor.to_int() == 1 { return Rational { numerator, denominator } }
  Rational {
    numerator: without_factor(numerator, factor),
    denominator: without_factor(denominator, factor),
  }
}

fn without_factor(number: Integer, factor: Integer) -> Integer {
  claim result.value() * factor.value() == number.value()

  division = number.div_rem_truncated(factor) else panic("a common factor is never zero")
  if not division.remainder.is_zero() { panic("a common factor divides exactly") }
  division.quotient
}
