import big { Integer }
import ./model { table_of }
import ./rational { Rational }
import ./samples { Axis, Modulo, Recipe, polynomial_of }

fn check_arithmetic<C: Ring>(first: Recipe, second: Recipe) {
  (a, b) = (polynomial_of<C>(first), polynomial_of<C>(second))
  var expected = Map<model.Row, C>()
  for (n, row) in first {
    model.add_term(edit expected, [row[0], row[1], row[2]], ring.from_int<C>(n))
  }

  expect table_of(a) == expected
  expect table_of(a.add(b)) == model.sum(table_of(a), table_of(b))
  expect model.sum(table_of(a.sub(b)), table_of(b)) == table_of(a)
  expect table_of(a.mul(b)) == model.product(table_of(a), table_of(b))
  expect a.mul(b) == b.mul(a) and a.add(b) == b.add(a) and a.sub(a).is_zero()
}

test "arithmetic matches the model" (first: Recipe, second: Recipe) {
  check_arithmetic<Rational>(first, second)
  check_arithmetic<Integer>(first, second)
  check_arithmetic<Modulo<2>>(first, second)
  check_arithmetic<Modulo<6>>(first, second)
}

test "a power is a repeated product" (recipe: Recipe) {
  base = polynomial_of<Modulo<101>>(recipe)
  var product = Polynomial<Axis, Modulo<101>>.from_int(1)
  for exponent in 0..=5 {
    expect base.pow(exponent) == product
    product = product.mul(base)
  }
}

test "the largest degree can be reached, and the next is refused" {
  x = Polynomial<Axis, Rational>.variable(:x)
  largest = x.pow(Int.max_value())
  expect largest.terms[0].monomial.degree == Int.max_value()
  expect largest.mul(x) fails DegreeOverflow {}
  expect largest.pow(2) fails DegreeOverflow {}
}
