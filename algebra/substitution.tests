import ./model { table_of }
import ./rational { Rational }
import ./samples { Axis, Modulo, Recipe, ShortRecipe, polynomial_of, read }

fn substituted(text: Str, replacements: [(Str, Str)]) -> Text {
  "{read(text).substitute(Map.of(replacements, ((name, value)) => ("{name}", read(value))))}"
}

expect substituted("x^2*y + z", [("x", "y"), ("y", "x")]) == "x*y^2 + z"
expect substituted("x^2*z - y", [("x", "x + 1"), ("w", "5")]) == "x^2*z + 2*x*z - y + z"
expect substituted("x*y + 3", [("x", "0")]) == "3"
expect substituted("x^9223372036854775807", [("x", "y^2")]) fails DegreeOverflow {}

test "a long polynomial is shifted promptly" {
  // Modulo a prime p, the sum of x^0 to x^(p - 1) is (x - 1)^(p - 1).
  x = Polynomial<Axis, Modulo<2003>>.variable(:x)
  all_powers = Polynomial.sum(List.filled_by(2003, exponent => x.pow(exponent)))
  shift = Map.of_pairs([(Axis.x, x.add(Polynomial.from_int(1)))])
  expect all_powers.substitute(shift) == x.pow(2002)
}

test "a high power that stays short isn't reached by way of a long one" {
  // Modulo 2, (x + 1)^n is x^n + 1 if n is a power of 2.
  x = Polynomial<Axis, Modulo<2>>.variable(:x)
  sparse = x.pow(1 << 40).add(x.pow(each(1, 1 << 20)))
  expect sparse.substitute(Map.of_pairs([(Axis.x, x.add(Polynomial.from_int(1)))])) == sparse
}

fn check_substitution<C: Ring>(recipe: Recipe, recipes: [ShortRecipe?; 3]) {
  var replacements = Map<Axis, Polynomial<Axis, C>>(), parts = List<Polynomial<Axis, C>>()
  for at, axis in Axis.all {
    if recipes[at] is some(each) { replacements[axis] = polynomial_of<C>(each) }
  }

  for (n, exponents) in recipe {
    var product = Polynomial<Axis, C>.from_int(n)
    for at, axis in Axis.all {
      factor = replacements.get(axis) else Polynomial<Axis, C>.variable(axis)
      for _ in 0..exponents[at] { product = product.mul(factor) }
    }

    parts.push(product)
  }

  expect polynomial_of<C>(recipe).substitute(replacements) == Polynomial.sum(parts)
}

test "substituting is multiplying out each term" (recipe: Recipe, recipes: [ShortRecipe?; 3]) {
  check_substitution<Rational>(recipe, recipes)
  check_substitution<Modulo<2>>(recipe, recipes)
  check_substitution<Modulo<6>>(recipe, recipes)
}

test "a high power stays short when it has a longer coefficient too" {
  (x, y) = (Polynomial<Axis, Modulo<2>>.variable(:x), Polynomial<Axis, Modulo<2>>.variable(:y))
  one = Polynomial<Axis, Modulo<2>>.from_int(1)
  sparse = x.pow(1 << 40).add(x).mul(y.add(one))
  expect sparse.substitute(Map.of_pairs([(Axis.x, x.add(one))])) == sparse
}

test "a zero cancels its terms before the other replacements can overflow" {
  half = "w^{1 << 62}"
  expect substituted("a*b*c + 1", [("a", "0"), ("b", half), ("c", half)]) == "1"
}

test "terms may have more variables than are ever nested" {
  var product = Polynomial<Int, Modulo<101>>.from_int(1)
  var doubling = Map<Int, Polynomial<Int, Modulo<101>>>()
  for at in 0..100 {
    variable = Polynomial<Int, Modulo<101>>.variable(at)
    product = product.mul(variable)
    doubling[at] = variable.add(variable)
  }

  // Modulo 101, 2^100 is 1.
  formula = product.add(product.pow(2))
  expect formula.substitute(doubling) == formula
}

test "each of 40 variables in a product may become the same sum" {
  names = List.filled_by(40, at => "x{at}")
  found = read(names.join("*")).substitute(Map.of(names, name => (copy name, read("t + 1"))))
  expect found == read("t + 1").pow(40) and found.terms.size == 41
  expect found.coefficient(Monomial<Text>("t", 20)) == Rational(137_846_528_820)
}

test "substituting and then evaluating is evaluating at the replacements' values" (
  recipe: Recipe,
  for_x: Recipe,
  for_z: Recipe,
  point: [u8; 3],
) {
  polynomial = polynomial_of<Modulo<101>>(recipe)
  replacements = Map.of_pairs([
    (Axis.x, polynomial_of<Modulo<101>>(for_x)),
    (Axis.z, polynomial_of<Modulo<101>>(for_z)),
  ])
  values = point.map(n => ring.from_int<Modulo<101>>(n))
  moved = Axis.all.map(
    axis => replacements.get(axis)?.evaluate(each => values[Int(each)]) else values[Int(axis)]
  )
  result = polynomial.substitute(replacements)
  _ = table_of(result)
  expect result.evaluate(axis => values[Int(axis)]) == polynomial.evaluate(axis => moved[Int(axis)])
}

test "variables are swapped at once in a huge power" {
  expect substituted("x^1000000000000000000 + y", [("x", "y"), ("y", "x")])
    == "y^1000000000000000000 + x"
}
