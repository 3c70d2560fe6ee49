import ./model { table_of }
import ./rational { Rational }
import ./samples {
  Axis, Modulo, OrderChoice, Recipe, equations_of, given, order_of, plenty, polynomial_of, read,
}

test "formulas are simplified on the circle" {
  circle = given(["x^2 + y^2 - 1"])
  expect circle.reduce(read("x + y").pow(2)) == read("2*x*y + 1")
  expect circle.compare(read("x^4 - y^4"), read("x^2 - y^2")) == :same
  expect circle.compare(read("x^2"), read("y^2")) == :different
  expect circle.add(read("x^2"), read("y^2")) == read("1")
  expect circle.sub(read("1"), read("x^2")) == read("y^2")
  expect circle.mul(read("x + y"), read("x - y")) == read("1 - 2*y^2")
  expect circle.reduce(read("w*x^2 + w*y^2")) == read("w")
}

test "both operands are simplified" {
  circle = given(["x^2 + y^2 - 1"])
  (a, b) = (read("x^2"), read("x^3"))
  expect circle.add(a, b) == read("1 - y^2 + x - x*y^2")
  expect circle.sub(a, b) == read("1 - y^2 - x + x*y^2")
  expect circle.mul(a, b) == read("x - 2*x*y^2 + x*y^4")
}

test "the order chooses which variable goes" {
  circle = [read("x^2 + y^2 - 1")]
  expect Basis(circle, plenty).reduce(read("x^2 + 2*y^2")) == read("y^2 + 1")
  expect Basis(circle, plenty, TermOrder<Text>.lex(["y"])).reduce(read("x^2 + 2*y^2"))
    == read("2 - x^2")
}

expect given([]).compare(read("x"), read("y")) == :different
expect given(["x", "x - 1"]).compare(read("x"), read("y")) == :same
expect given(["x", "x - 1"]).pow(read("y"), 0).is_zero()
expect given(["x^2"]).compare(read("x"), read("0")) == :different
expect given(["i^2 + 1"]).pow(read("i"), Int.max_value()) == read("-i")
expect given(["x^2 + 1"]).pow(read("x"), 1_000_000_000) == read("1")

expect given(["x^2 - x - 1"]).pow(read("x"), 90)
  == read("2880067194370816120*x + 1779979416004714189")

test "a basis that's cut short says so, and still does what it can" {
  // x^2 is a combination of these, though neither divides it.
  short = given(["x^3 - 2*x*y", "x^2*y - 2*y^2 + x"], budget: 2)
  (x, zero) = (read("x"), read("0"))
  expect short.compare(read("x^2"), zero) == :unknown and short.compare(x, zero) == :unknown
  expect short.compare(read("x^3"), read("2*x*y")) == :same
  expect short.reduce_partly(read("x^3 + x^2")) == read("x^2 + 2*x*y")
  expect short.reduce(x) fails CutShort {}
  expect short.add(x, x) fails CutShort {}
  expect short.sub(x, x) fails CutShort {}
  expect short.mul(x, x) fails CutShort {}
  expect short.pow(x, 0) fails CutShort {}

  whole = short.continued(plenty)
  expect whole.compare(read("x^2"), zero) == :same and whole.compare(x, zero) == :different
}

expect given([]).consistency() == :consistent
expect given(["x^2 + 1"]).consistency() == :consistent
expect given(["x^2 + y^2 - 1", "x - 1", "y - 1"]).consistency() == :contradictory

test "a basis that's cut short may have found a contradiction, but is never consistent" {
  expect given(["x", "y"], budget: 2).consistency() == :unknown
  expect given(["x", "x - 1", "y"], budget: 2).consistency() == :unknown

  short = given(["x", "x - 1", "y"], budget: 3)
  expect not short.is_complete() and short.consistency() == :contradictory
}

fn plus_combination<C: Field>(
  formula: Polynomial<Axis, C>,
  equations: [Polynomial<Axis, C>],
  factors: [Recipe; 3],
) -> Polynomial<Axis, C> {
  var total = copy formula
  for at, equation in equations {
    total = total.add(equation.mul(polynomial_of<C>(factors[at])))
  }

  total
}

fn check_standard_remainder<C: Field>(
  seed: u64,
  order: OrderChoice,
  recipe: Recipe,
  factors: [Recipe; 3],
) {
  (equations, formula) = (equations_of<C>(seed, 3), polynomial_of<C>(recipe))
  disguised = plus_combination(formula, equations, factors)
  basis = Basis(equations, plenty, order_of(order))
  expect basis.reduce(disguised) == basis.reduce(formula)
  expect basis.compare(disguised, formula) == :same
  expect disguised.divide(basis.divisors(), order_of(order)).remainder == basis.reduce(formula)
}

test "formulas that differ by a combination of the equations reduce identically" (
  seed: u64,
  order: OrderChoice,
  recipe: Recipe,
  factors: [Recipe; 3],
) {
  check_standard_remainder<Rational>(seed, order, recipe, factors)
  check_standard_remainder<Modulo<7>>(seed, order, recipe, factors)
}

test "remainders and verdicts match the model" (seed: u64, order: OrderChoice, recipe: Recipe) {
  (equations, formula) = (equations_of<Modulo<7>>(seed, 3), polynomial_of<Modulo<7>>(recipe))
  plain = model.groebner_basis(equations.map(equation => table_of(equation)), order)
  expected = model.remainder(table_of(formula), plain, order)
  basis = Basis(equations, plenty, order_of(order))
  expect table_of(basis.reduce(formula)) == expected
  expect basis.compare(formula, Polynomial.zero())
    == if expected.is_empty() { :same } else { :different }
  expect basis.consistency()
    == if plain.any(divisor => divisor.keys() == [[0, 0, 0]]) {
      :contradictory
    } else {
      :consistent
    }

  expect basis.pow(formula, 3) == basis.reduce(formula.pow(3))
}

test "arithmetic modulo the equations matches the model" (
  seed: u64,
  order: OrderChoice,
  first: Recipe,
  second: Recipe,
) {
  equations = equations_of<Modulo<7>>(seed, 2)
  (a, b) = (polynomial_of<Modulo<7>>(first), polynomial_of<Modulo<7>>(second))
  plain = model.groebner_basis(equations.map(equation => table_of(equation)), order)
  basis = Basis(equations, plenty, order_of(order))
  (left, right) = (table_of(a), table_of(b))
  expect table_of(basis.add(a, b)) == model.remainder(model.sum(left, right), plain, order)
  expect table_of(basis.sub(a, b))
    == model.remainder(model.sum(left, table_of(b.neg())), plain, order)
  expect table_of(basis.mul(a, b)) == model.remainder(model.product(left, right), plain, order)
  expect table_of(basis.pow(a, 1)) == model.remainder(left, plain, order)
}

test "no budget gives a wrong verdict, or changes a formula's meaning" (
  seed: u64,
  order: OrderChoice,
  recipe: Recipe,
  factors: [Recipe; 3],
) {
  (equations, formula) = (equations_of<Modulo<7>>(seed, 3), polynomial_of<Modulo<7>>(recipe))
  (disguised, zero) =
    (plus_combination(formula, equations, factors), Polynomial<Axis, Modulo<7>>.zero())
  whole = Basis(equations, plenty, order_of(order))
  var basis = Basis(equations, 0, order_of(order))
  while not basis.is_complete() {
    expect basis.compare(disguised, formula) != :different
    expect basis.compare(formula, zero) is :unknown or whole.compare(formula, zero) is :same
    expect whole.reduce(basis.reduce_partly(formula)) == whole.reduce(formula)
    basis = basis.continued(1)
  }
}
