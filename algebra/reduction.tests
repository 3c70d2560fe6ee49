import ./model { table_of }
import ./rational { Rational }
import ./samples { Modulo, OrderChoice, Recipe, order_of, polynomial_of, read }

fn divided(dividend: Str, divisors: [Str], order: TermOrder<Text>) -> Text {
  division = read(dividend).divide(divisors.map(divisor => read(divisor)), order)
  "{division.quotients} rest {division.remainder}"
}

// These two are from Cox, Little and O'Shea, and show that the order of the divisors matters.
expect divided("x^2*y + x*y^2 + y^2", ["x*y - 1", "y^2 - 1"], TermOrder.lex())
  == "[x + y, 1] rest x + y + 1"

expect divided("x^2*y + x*y^2 + y^2", ["y^2 - 1", "x*y - 1"], TermOrder.lex())
  == "[x + 1, x] rest 2*x + 1"

expect divided("x^2", ["x - y^2"], TermOrder.lex()) == "[y^2 + x] rest y^4"
expect divided("x^2", ["x - y^2"], TermOrder.graded_lex()) == "[0] rest x^2"
expect divided("x + 1", [], TermOrder.lex()) == "[] rest x + 1"
expect divided("x + 1", ["0", "2"], TermOrder.lex()) == "[0, 1/2*x + 1/2] rest 0"
expect divided("0", ["x"], TermOrder.lex()) == "[0] rest 0"
expect divided("x^2", ["x - y^9223372036854775807"], TermOrder.lex()) fails DegreeOverflow {}
expect read("x^2 - 1").divide([read("x - 1")]).quotients == [read("x + 1")]

type Recipes = List<Recipe> where it.size <= 3

fn check_division<C: Field>(recipe: Recipe, recipes: Recipes, order: OrderChoice) {
  dividend = polynomial_of<C>(recipe)
  divisors = recipes.map(each => polynomial_of<C>(each))
  division = dividend.divide(divisors, order_of(order))
  expect division.quotients.size == divisors.size

  var rebuilt = table_of(division.remainder)
  for at, divisor in divisors {
    rebuilt = model.sum(rebuilt, model.product(table_of(division.quotients[at]), table_of(divisor)))
    leading = model.leading_row(table_of(divisor), order) else continue
    expect not table_of(division.remainder).any((row, _) => model.divides(leading, row))
  }

  expect rebuilt == table_of(dividend)
}

test "the quotients and remainder rebuild the dividend, and nothing is left to divide" (
  recipe: Recipe,
  recipes: Recipes,
  order: OrderChoice,
) {
  check_division<Rational>(recipe, recipes, order)
  check_division<Modulo<5>>(recipe, recipes, order)
}

test "a product divides exactly" (first: Recipe, second: Recipe, order: OrderChoice) {
  (quotient, divisor) = (polynomial_of<Rational>(first), polynomial_of<Rational>(second))
  division = quotient.mul(divisor).divide([divisor], order_of(order))
  expect division.remainder.is_zero()
  expect divisor.is_zero() or division.quotients == [quotient]
}
