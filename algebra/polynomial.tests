import big { Integer }
import ./model { table_of }
import ./rational { Rational }
import ./samples { Axis, Modulo, Recipe, Word, monomial_of, polynomial_of, read }

fn check_arithmetic<C: Ring>(first: Recipe, second: Recipe) {
  (a, b) = (polynomial_of<C>(first), polynomial_of<C>(second))
  var expected = Map<model.Row, C>()
  for (n, row) in first {
    model.add_term(edit expected, [row[0], row[1], row[2]], ring.from_int<C>(n))
  }

  expect table_of(a) == expected
  expect table_of(a.add(b)) == model.sum(table_of(a), table_of(b))
  expect model.sum(table_of(a.sub(b)), table_of(b)) == table_of(a)
  expect table_of(a.mul(b)) == model.product(table_of(a), table_of(b))
  expect Polynomial.sum([a, b, a]) == a.add(b).add(a)
  expect a.mul(b) == b.mul(a) and a.add(b) == b.add(a) and a.sub(a).is_zero()
}

test "arithmetic matches the model" (first: Recipe, second: Recipe) {
  check_arithmetic<Rational>(first, second)
  check_arithmetic<Integer>(first, second)
  check_arithmetic<Modulo<2>>(first, second)
  check_arithmetic<Modulo<6>>(first, second)
}

test "the largest degree can be reached, and the next is refused" {
  x = Polynomial<Axis, Rational>.variable(:x)
  largest = x.pow(Int.max_value())
  expect largest.terms[0].monomial.degree == Int.max_value()
  expect largest.mul(x) fails DegreeOverflow {}
  expect largest.pow(2) fails DegreeOverflow {}
}

expect read("x*y^2 + z").degree() == 3 and read("7").degree() == 0 and read("0").degree() is none
expect read("z^2 + x*z + 1").variables() == ["x", "z"]
expect read("2*x + y^2").leading_term(TermOrder.lex())?.coefficient == Rational(2)
expect read("0").leading_term(TermOrder.lex()) is none

test "each monomial's coefficient is found" (recipe: Recipe) {
  polynomial = polynomial_of<Rational>(recipe)
  table = table_of(polynomial)
  for n in 0..64 {
    row = [n % 4, n / 4 % 4, n / 16]
    expect polynomial.coefficient(monomial_of(row)) == (table.get(row) else Rational(0))
  }
}

expect read("x^3*y + 2*x + y^2 + 7").derivative("x") == read("3*x^2*y + 2")
expect read("x^3*y + 2*x").derivative("z").is_zero()

fn check_derivative<C: Ring>(recipe: Recipe, axis: Axis) {
  polynomial = polynomial_of<C>(recipe)
  var expected = Map<model.Row, C>()
  for row, coefficient in table_of(polynomial) {
    var lowered = copy row
    lowered[Int(axis)] -= 1
    for _ in 0..row[Int(axis)] { model.add_term(edit expected, lowered, coefficient) }
  }

  expect table_of(polynomial.derivative(axis)) == expected
}

test "a derivative matches the model, even where 1 + 1 is 0" (recipe: Recipe, axis: Axis) {
  check_derivative<Rational>(recipe, axis)
  check_derivative<Modulo<2>>(recipe, axis)
}

fn word(value: Int) -> Polynomial<Axis, Word> { Polynomial.constant(Word { value }) }

// These calls double or square their way to a coefficient, and mustn't go past it.
test "a coefficient that fits is reached without overflow" (n: Int, base: i16, exponent: u8) {
  x = Polynomial<Axis, Word>.variable(:x)
  expect Polynomial<Axis, Word>.from_int(n) == word(n)
  if n > 0 {
    expect x.pow(n).derivative(:x).terms[0].coefficient.value == n
  }

  // This takes the highest power that fits.
  var highest = 0, expected = 1
  while highest < exponent and expected.checked_mul(base) is some(next) {
    (highest, expected) = (highest + 1, next)
  }

  expect x.pow(highest).evaluate(_ => Word { value: base }).value == expected
  expect word(base).pow(highest) == word(expected)
  expect x.pow(highest).substitute(Map.of_pairs([(Axis.x, word(base))])) == word(expected)
}
