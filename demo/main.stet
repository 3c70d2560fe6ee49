// A small modeling tool. A point moves on the unit circle, and the tool simplifies formulas about
// it.
import polynomials { Basis, Polynomial, Rational, TermOrder, Variable }

// The point is at (x, y), and its velocity is (u, v).
type Quantity = x | y | u | v

Quantity is Variable {
  fn comes_before(self, other: Quantity) -> Bool { Int(self) < Int(other) }
}

type Formula = Polynomial<Quantity, Rational>

fn describe(basis: Basis<Quantity, Rational>, a: Formula, b: Formula) -> Text {
  match basis.compare(a, b) {
    :same => "{a} is the same as {b}"
    :different => "{a} differs from {b}"
    :unknown => "the budget is too small to compare {a} with {b}"
  }
}

fn main() {
  (x, y) = (Formula.variable(:x), Formula.variable(:y))
  (u, v) = (Formula.variable(:u), Formula.variable(:v))

  // Each equation says that a polynomial is zero. The second is the first one's rate of change.
  on_circle = x.pow(2).add(y.pow(2)).sub(Formula.from_int(1))
  stays_on_circle = on_circle.derivative(:x).mul(u).add(on_circle.derivative(:y).mul(v))
  equations = [on_circle, stays_on_circle]

  basis = Basis(equations, budget: 10_000)
  Console.print("basis: {basis.divisors()}")

  square = x.add(y).pow(2)
  Console.print("{square} simplifies to {basis.reduce(square)}")

  turned = square.substitute(Map.of_pairs([(Quantity.x, y.neg()), (Quantity.y, x)]))
  Console.print("after a quarter turn it's {basis.reduce(turned)}")

  // The angular momentum is as large as the speed.
  momentum = x.mul(v).sub(y.mul(u))
  speed_squared = u.pow(2).add(v.pow(2))
  Console.print(describe(basis, momentum.pow(2), speed_squared))
  Console.print(describe(basis, x, y))
  Console.print(describe(Basis(equations, budget: 1), x, y))

  division = x.pow(3).divide([on_circle], TermOrder.lex())
  Console.print("x^3 = ({division.quotients[0]}) * ({on_circle}) + ({division.remainder})")
}
