// What the package asks of a coefficient type.

import big { Integer }
import ./fraction { Fraction, negated_ratio, product_of_wholes, sum_of_ratios, whole }

// Coefficients that can be added and multiplied. The arithmetic has to be exact and obey the usual
// laws, including a * b == b * a, and equal values have to be `==`. So floats won't do.
pub trait Ring: Equal + Copy + Owned {
  zero() -> Self uses nothing
    claim result.number() == whole(0)

  one() -> Self uses nothing
    claim if Self.stands_for_numbers() { result.number() == whole(1) }

  add(self, other: Self) -> Self uses nothing
    claim result.number() == @number().plus(other.number())

  neg(self) -> Self uses nothing
    claim result.number() == whole(-1).times(@number())

  mul(self, other: Self) -> Self uses nothing
    claim result.number() == @number().times(other.number())

  // A type only needs to replace this if it has a faster way.
  is_zero(self) -> Bool uses nothing {
    claim if result { @number() == whole(0) }
    claim if Self.stands_for_numbers() and not result { @number() != whole(0) }

    self == Self.zero()
  }

  // The fraction that a value stands for, which only the package's proofs use. Leave it out of your
  // own type: with this default the claims above hold whatever it does, and say nothing about it.
  spec number(self) -> Fraction { whole(0) }

  // Whether the type gives its own `number`. Leave this out too.
  spec stands_for_numbers() -> Bool { false }
}

// Coefficients that can also be divided, which division and Gröbner bases need.
pub trait Field: Ring {
  // Returns none exactly when the divisor is zero.
  div(self, divisor: Self) -> Self? uses nothing
    claim if result is some(quotient) { quotient.number().times(divisor.number()) == @number() }

  // Whether a value has grown so long that arithmetic on it is slow. Completion then
  // changes to a method that keeps values shorter, though it's slower on easy systems. The answer
  // never changes a completed basis, and a type whose values can't grow answers false. There's no
  // default, since a wrong false costs minutes with no hint of why.
  is_swollen(self) -> Bool uses nothing
}

Integer is Ring {
  fn zero() -> Integer { Integer.from_int(0) }
  fn one() -> Integer { Integer.from_int(1) }

  fn add(self, other: Integer) -> Integer {
    proof sum_of_ratios(@value(), 1, other.value(), 1)
    Integer.add(self, other)
  }

  fn neg(self) -> Integer {
    proof negated_ratio(@value(), 1)
    Integer.neg(self)
  }

  fn mul(self, other: Integer) -> Integer {
    proof product_of_wholes(@value(), other.value())
    Integer.mul(self, other)
  }

  fn is_zero(self) -> Bool { Integer.is_zero(self) }

  spec fn number(self) -> Fraction { whole(@value()) }
  spec fn stands_for_numbers() -> Bool { true }
}

// Returns the sum of n ones, which is how any ring sees a whole number. Each sum on the way is
// between 0 and n, so a ring that can hold n doesn't overflow.
internal fn from_int<C: Ring>(n: Int) -> C {
  decreases if n < 0 { -n } else { n }
  claim if C.stands_for_numbers() { result.number() == whole(n) }

  if n == 0 { return C.zero() }
  half = from_int<C>(n / 2)
  even_part = half.add(half)
  proof sum_of_ratios(n / 2, 1, n / 2, 1)
  proof sum_of_ratios(n / 2 * 2, 1, n % 2, 1)
  if n % 2 == 0 { return even_part }
  even_part.add(if n < 0 { C.one().neg() } else { C.one() })
}

// Raises a number to a power, by repeated squaring.
internal fn power<C: Ring>(take base: C, exponent: Int) -> C {
  require exponent >= 0
  decreases exponent
  claim if C.stands_for_numbers() { result.number() == base.number().to_the(exponent) }

  if exponent == 0 { return C.one() }
  if exponent == 1 { return base }
  even_part = power(base.mul(base), exponent / 2)
  proof fraction.power_by_squaring(base.number(), exponent)
  if exponent % 2 == 0 { even_part } else { even_part.mul(base) }
}
