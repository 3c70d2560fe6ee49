import random
import ./model
import ./samples { Axis, Exponents, OrderChoice, monomial_of, order_of }

// The monomials are the ones that Cox, Little and O'Shea sort in Ideals, Varieties, and Algorithms.
fn descending(order: TermOrder<Axis>) -> Text {
  var monomials =
    [[1, 2, 1], [0, 0, 2], [3, 0, 0], [2, 0, 2]].map(exponents => monomial_of(exponents))
  monomials.sort_with((a, b) => order.compare(a, b) > 0)
  monomials.map(monomial => "{monomial}").join(" ")
}

expect descending(TermOrder.lex()) == "x^3 x^2*z^2 x*y^2*z z^2"
expect descending(TermOrder.graded_lex()) == "x^2*z^2 x*y^2*z x^3 z^2"
expect descending(TermOrder.graded_reverse_lex()) == "x*y^2*z x^2*z^2 x^3 z^2"
expect descending(TermOrder.lex([Axis.z])) == "x^2*z^2 z^2 x*y^2*z x^3"

fn ordering(a: [Int], b: [Int]) -> Int {
  if a < b { -1 } else if a == b { 0 } else { 1 }
}

test "each order matches its definition on every small pair" (choice: OrderChoice) {
  order = order_of(choice)
  rows: List<model.Row> = List.filled_by(27, n => [n % 3, n / 3 % 3, n / 9])
  samples = rows.map(row => (monomial_of(row), model.sort_key(choice, row)))
  for (a, a_key) in samples {
    for (b, b_key) in samples { expect order.compare(a, b) == ordering(a_key, b_key) }
  }
}

fn numbered(exponents: [Int]) -> Monomial<Int> {
  var product = Monomial<Int>.one()
  for variable, exponent in exponents { product = product.mul(Monomial(variable, exponent)) }
  product
}

test "each order matches its definition in many variables, with any number ranked" (seed: u64) {
  var rng = random.new(seed)
  first = List.filled_by(rng.below(40), _ => rng.below(24))
  var ranked = List<Int>()
  for variable in first + List.filled_by(24, at => at) { _ = ranked.push_unique(variable) }

  // These have one degree and differ in few places, so any variable can be the one that decides.
  a = List.filled_by(24, _ => rng.below(3))
  var b = copy a
  for _ in 0..2 { b.swap(rng.below(24), rng.below(24)) }

  (left, right) = (ranked.map(variable => a[variable]), ranked.map(variable => b[variable]))
  expect TermOrder.lex(first).compare(numbered(a), numbered(b)) == ordering(left, right)
  expect TermOrder.graded_lex(first).compare(numbered(a), numbered(b)) == ordering(left, right)
  expect TermOrder.graded_reverse_lex(first).compare(numbered(a), numbered(b))
    == ordering(right.reversed(), left.reversed())
}

// Division relies on these two to keep terms sorted, and to end.
test "multiplying keeps the order, and 1 is least" (choice: OrderChoice, rows: [Exponents; 3]) {
  order = order_of(choice)
  (a, b, c) = (monomial_of(rows[0]), monomial_of(rows[1]), monomial_of(rows[2]))
  expect order.compare(a.mul(c), b.mul(c)) == order.compare(a, b)
  expect order.compare(a, Monomial.one()) == a.degree.sign()
}
