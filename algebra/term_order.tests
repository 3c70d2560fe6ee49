import ./model
import ./samples { Axis, Exponents, OrderChoice, monomial_of, order_of }

// The monomials are the ones that Cox, Little and O'Shea sort in Ideals, Varieties, and Algorithms.
fn descending(order: TermOrder<Axis>) -> Text {
  var monomials =
    [[1, 2, 1], [0, 0, 2], [3, 0, 0], [2, 0, 2]].map(exponents => monomial_of(exponents))
  monomials.sort_with((a, b) => order.compare(a, b) > 0)
  monomials.map(monomial => "{monomial}").join(" ")
}

expect descending(TermOrder.lex()) == "x^3 x^2*z^2 x*y^2*z z^2"
expect descending(TermOrder.graded_lex()) == "x^2*z^2 x*y^2*z x^3 z^2"
expect descending(TermOrder.graded_reverse_lex()) == "x*y^2*z x^2*z^2 x^3 z^2"
expect descending(TermOrder.lex([Axis.z])) == "x^2*z^2 z^2 x*y^2*z x^3"

test "each order matches its definition on every small pair" (choice: OrderChoice) {
  order = order_of(choice)
  rows: List<model.Row> = List.filled_by(27, n => [n % 3, n / 3 % 3, n / 9])
  samples = rows.map(row => (monomial_of(row), model.sort_key(choice, row)))
  for (a, a_key) in samples {
    for (b, b_key) in samples {
      expect order.compare(a, b) == if a_key < b_key { -1 } else if a_key == b_key { 0 } else { 1 }
    }
  }
}

// Division relies on these two to keep terms sorted, and to end.
test "multiplying keeps the order, and 1 is least" (choice: OrderChoice, rows: [Exponents; 3]) {
  order = order_of(choice)
  (a, b, c) = (monomial_of(rows[0]), monomial_of(rows[1]), monomial_of(rows[2]))
  expect order.compare(a.mul(c), b.mul(c)) == order.compare(a, b)
  expect order.compare(a, Monomial.one()) == a.degree.sign()
}
