import ./rational { Rational }
import ./samples {
  Axis, Exponents, OrderChoice, Recipe, SmallExponent, monomial_of, order_of, polynomial_of,
}

type ExtendedFormula = Polynomial<Extended<Axis>, Rational>

test "a formula comes back as it was, unless it has gained an inverse" (recipe: Recipe) {
  formula = polynomial_of<Rational>(recipe)
  expect restricted(extended(formula).terms) == formula
  expect restricted(extended(formula).add(ExtendedFormula.variable(:inverse(0))).terms) is none
}

// The exponents of two inverses, and those of x, y and z.
type Row = ([SmallExponent; 2], Exponents)

fn extended_monomial(row: Row) -> Monomial<Extended<Axis>> {
  var product = Monomial<Extended<Axis>>.one()
  for at, exponent in row.0 {
    product = product.mul(Monomial(Extended<Axis>.inverse(at), exponent))
  }

  for at, axis in Axis.all {
    product = product.mul(Monomial(Extended<Axis>.own(axis), row.1[at]))
  }

  product
}

test "a term with an inverse is greater, and the others keep their order" (
  choice: OrderChoice,
  a: Exponents,
  b: Exponents,
) {
  order = extended_order(order_of(choice), 2)
  (plain, other) = (extended_monomial(([0, 0], a)), extended_monomial(([0, 0], b)))
  expect order.compare(plain, other) == order_of(choice).compare(monomial_of(a), monomial_of(b))

  inverted = extended_monomial((each([1, 0], [0, 1], [2, 3]), a))
  expect order.compare(inverted, other) == 1 and order.compare(other, inverted) == -1
}

test "with inverses, multiplying still keeps the order" (choice: OrderChoice, rows: [Row; 3]) {
  order = extended_order(order_of(choice), 2)
  (a, b, c) = (extended_monomial(rows[0]), extended_monomial(rows[1]), extended_monomial(rows[2]))
  expect order.compare(a.mul(c), b.mul(c)) == order.compare(a, b)
  expect order.compare(a, b) == -order.compare(b, a)
  expect order.compare(a, Monomial.one()) == a.degree.sign()
}
