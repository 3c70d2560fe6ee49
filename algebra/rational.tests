expect "{Rational(6, -4)}" == "-3/2"
expect "{Rational(0, -4)}" == "0"
expect "{Rational(Int.min_value(), -1)}" == "9223372036854775808"
expect Rational(1, 2).add(Rational(1, 3)) == Rational(5, 6)
expect Rational(2, 3).mul(Rational(9, 4)) == Rational(3, 2)
expect Rational(2, 3).div(Rational(-4)) == Rational(-1, 6)
expect Rational(2, 3).div(Rational.zero()) is none
expect Rational.of(Integer.from_int(1), Integer.from_int(0)) is none

type Denominator = Int where it != 0

test "equal fractions are ==, however they're written" (
  top: Int,
  bottom: Denominator,
  by: Denominator,
) {
  scaled = Rational.of(Integer.from_int(top).mul_int(by), Integer.from_int(bottom).mul_int(by))
  expect scaled == Rational(top, bottom)
}

test "fractions obey the laws of a field" (parts: [(Int, Denominator); 3]) {
  fractions = parts.map(((top, bottom)) => Rational(top, bottom))
  (a, b, c) = (fractions[0], fractions[1], fractions[2])
  expect a.add(b) == b.add(a) and a.mul(b) == b.mul(a)
  expect a.add(b).add(c) == a.add(b.add(c)) and a.mul(b).mul(c) == a.mul(b.mul(c))
  expect a.mul(b.add(c)) == a.mul(b).add(a.mul(c))
  expect a.add(Rational.zero()) == a and a.mul(Rational.one()) == a
  expect a.add(a.neg()) == Rational.zero()
  expect a.mul(b).div(b) == if b.is_zero() { none } else { some(a) }
}
