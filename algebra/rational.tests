expect "{Rational(6, -4)}" == "-3/2"
expect "{Rational(0, -4)}" == "0"
expect "{Rational(Int.min_value(), -1)}" == "9223372036854775808"
expect Rational(1, 2).add(Rational(1, 3)) == Rational(5, 6)
expect Rational(2, 3).mul(Rational(9, 4)) == Rational(3, 2)
expect Rational(2, 3).div(Rational(-4)) == Rational(-1, 6)
expect Rational(2, 3).div(Rational.zero()) is none
expect Rational.of(Integer.from_int(1), Integer.from_int(0)) is none

type Denominator = Int where it != 0

test "equal fractions are ==, however they're written" (
  top: Int,
  bottom: Denominator,
  by: Denominator,
) {
  scaled = Rational.of(Integer.from_int(top).mul_int(by), Integer.from_int(bottom).mul_int(by))
  expect scaled == Rational(top, bottom)
}

test "fractions obey the laws of a field" (parts: [(Int, Denominator); 3]) {
  fractions = parts.map(((top, bottom)) => Rational(top, bottom))
  (a, b, c) = (fractions[0], fractions[1], fractions[2])
  expect a.add(b) == b.add(a) and a.mul(b) == b.mul(a)
  expect a.add(b).add(c) == a.add(b.add(c)) and a.mul(b).mul(c) == a.mul(b.mul(c))
  expect a.mul(b.add(c)) == a.mul(b).add(a.mul(c))
  expect a.add(Rational.zero()) == a and a.mul(Rational.one()) == a
  expect a.add(a.neg()) == Rational.zero()
  expect a.mul(b).div(b) == if b.is_zero() { none } else { some(a) }
}

// A multiplier and the powers of three primes, so that two fractions often have factors in common.
type Factored = (i8, [i8; 3])

fn fraction_of(factored: Factored) -> Rational {
  var top = Integer.from_int(Int(factored.0)), bottom = Integer.from_int(1)
  for at, prime in [2, 3, 65_537] {
    exponent = Int(factored.1[at])
    power = Integer.from_int(prime).pow(exponent.abs())
    if exponent > 0 { top = top.mul(power) } else { bottom = bottom.mul(power) }
  }

  in_lowest_terms(top, bottom)
}

test "long sums and products are in lowest terms" (first: Factored, second: Factored) {
  (a, b) = (fraction_of(first), fraction_of(second))
  bottom = a.denominator.mul(b.denominator)
  top = a.numerator.mul(b.denominator).add(b.numerator.mul(a.denominator))
  expect a.add(b) == in_lowest_terms(top, bottom)
  expect a.mul(b) == in_lowest_terms(a.numerator.mul(b.numerator), bottom)
  expect a.add(b).add(b.neg()) == a and a.add(a.neg()) == Rational.zero()
}
