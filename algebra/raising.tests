import ./basis { Basis }
import ./samples {
  Axis, Modulo, OrderChoice, Recipe, ShortRecipe, equations_of, given, order_of, polynomial_of,
  read,
}
import ./term_order { TermOrder }

test "a power is a repeated product" (recipe: Recipe) {
  base = polynomial_of<Modulo<101>>(recipe)
  var product = Polynomial<Axis, Modulo<101>>.from_int(1)
  for exponent in 0..=5 {
    expect base.pow(exponent) == product
    product = product.mul(base)
  }
}

fn check_powers<C: Ring>(recipe: ShortRecipe) {
  base = polynomial_of<C>(recipe)
  var product = Polynomial<Axis, C>.from_int(1)
  for exponent in 0..=20 {
    expect base.pow(exponent) == product
    product = product.mul(base)
  }
}

// Terms vanish in these rings, so some products are leaps, and some steps are given up.
test "a power is a repeated product, whichever way it's reached" (recipe: ShortRecipe) {
  check_powers<Modulo<2>>(recipe)
  check_powers<Modulo<3>>(recipe)
  check_powers<Modulo<4>>(recipe)
}

test "so is one modulo some equations" (seed: u64, order: OrderChoice, recipe: ShortRecipe) {
  basis = Basis(equations_of<Modulo<7>>(seed, 2), 1_000_000, order_of(order))
  base = polynomial_of<Modulo<7>>(recipe)
  var product = basis.reduce(Polynomial.from_int(1))
  for exponent in 0..=9 {
    expect basis.pow(base, exponent) == product
    product = basis.mul(product, base)
  }
}

test "huge powers that have few terms come at once" {
  n = Int.max_value()
  expect read("x").pow(n) == read("x^{n}")
}

test "so do those of a sum, modulo 2" {
  parts = [0, 1, 2, 3].map(at => Polynomial<Int, Modulo<2>>.variable(at)) + [Polynomial.from_int(1)]
  expect Polynomial.sum(parts).pow(1 << 40) == Polynomial.sum(parts.map(part => part.pow(1 << 40)))
}

fn sum_of_variables<C: Ring>(count: Size) -> Polynomial<Int, C> {
  Polynomial.sum(List.filled_by(count, at => Polynomial<Int, C>.variable(at)))
}

test "a huge power that stays short isn't reached by way of long ones" {
  expect sum_of_variables<Modulo<2>>(5).pow(63 << 34).terms.size == 15_625
  expect sum_of_variables<Modulo<2>>(50).pow(1 << 40).terms.size == 50
  expect sum_of_variables<Modulo<4>>(12).pow(1 << 40).terms.size == 78
}

test "nor is one that the equations keep short" {
  small = given(["x^3", "y^3"], budget: 100)
  expect small.pow(read("x + y + 1"), Int.max_value()).terms.size == 9
}

test "nor one that's only short once a listed formula has canceled" {
  basis = given(["m*x^2"], ["m"], budget: 100)
  expect basis.pow(read("x + 1"), 1 << 62) == read("{1 << 62}*x + 1")
}

test "the highest power of zero, of a negation and of what vanishes comes at once" {
  n = Int.max_value()
  expect read("0").pow(n).is_zero()
  expect read("-x").pow(n) == read("-x^{n}")
  expect given(["x^2"]).pow(read("x*y + x"), n).is_zero()
}

test "a power is simplified in the basis's order, once a listed formula has canceled" {
  basis = given(["m*c^2 + m*s^2 - m"], ["m"], order: TermOrder<Text>.lex(["s"]))
  expect "{basis.pow(read("c + s"), 4)}" == "-4*c^4 + 4*c^2 + 4*c*s + 1"
}
