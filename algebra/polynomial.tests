import big { Integer }
import ./model { table_of }
import ./rational { Rational }
import ./samples { Axis, Modulo, Recipe, ShortRecipe, Word, monomial_of, polynomial_of, read }

fn check_arithmetic<C: Ring>(first: Recipe, second: Recipe) {
  (a, b) = (polynomial_of<C>(first), polynomial_of<C>(second))
  var expected = Map<model.Row, C>()
  for (n, row) in first {
    model.add_term(edit expected, [row[0], row[1], row[2]], ring.from_int<C>(n))
  }

  expect table_of(a) == expected
  expect table_of(a.add(b)) == model.sum(table_of(a), table_of(b))
  expect model.sum(table_of(a.sub(b)), table_of(b)) == table_of(a)
  expect table_of(a.mul(b)) == model.product(table_of(a), table_of(b))
  expect Polynomial.sum([a, b, a]) == a.add(b).add(a)
  expect a.mul(b) == b.mul(a) and a.add(b) == b.add(a) and a.sub(a).is_zero()
}

test "arithmetic matches the model" (first: Recipe, second: Recipe) {
  check_arithmetic<Rational>(first, second)
  check_arithmetic<Integer>(first, second)
  check_arithmetic<Modulo<2>>(first, second)
  check_arithmetic<Modulo<6>>(first, second)
}

test "a power is a repeated product" (recipe: Recipe) {
  base = polynomial_of<Modulo<101>>(recipe)
  var product = Polynomial<Axis, Modulo<101>>.from_int(1)
  for exponent in 0..=5 {
    expect base.pow(exponent) == product
    product = product.mul(base)
  }
}

test "the largest degree can be reached, and the next is refused" {
  x = Polynomial<Axis, Rational>.variable(:x)
  largest = x.pow(Int.max_value())
  expect largest.terms[0].monomial.degree == Int.max_value()
  expect largest.mul(x) fails DegreeOverflow {}
  expect largest.pow(2) fails DegreeOverflow {}
}

expect "{read("y + x").pow(3)}" == "x^3 + 3*x^2*y + 3*x*y^2 + y^3"
expect "{read("1 - x*y - 3/2*x^2 - z")}" == "-3/2*x^2 - x*y - z + 1"
expect "{read("x - x")}" == "0" and "{read("-1")}" == "-1"
expect read("x + y^2").text_in(TermOrder.lex()) == "x + y^2"
expect read("x + y^2").text_in(TermOrder.graded_lex()) == "y^2 + x"

expect read("x*y^2 + z").degree() == 3 and read("7").degree() == 0 and read("0").degree() is none
expect read("z^2 + x*z + 1").variables() == ["x", "z"]
expect read("2*x + y^2").leading_term(TermOrder.lex())?.coefficient == Rational(2)
expect read("0").leading_term(TermOrder.lex()) is none

test "each monomial's coefficient is found" (recipe: Recipe) {
  polynomial = polynomial_of<Rational>(recipe)
  table = table_of(polynomial)
  for n in 0..64 {
    row = [n % 4, n / 4 % 4, n / 16]
    expect polynomial.coefficient(monomial_of(row)) == (table.get(row) else Rational(0))
  }
}

test "what's printed reads back" (recipe: Recipe) {
  printed = "{polynomial_of<Rational>(recipe)}"
  expect "{read(printed)}" == printed
  expect read(printed).terms.map(term => term.coefficient)
    == polynomial_of<Rational>(recipe).terms.map(term => term.coefficient)
}

expect read("x^3*y + 2*x + y^2 + 7").derivative("x") == read("3*x^2*y + 2")
expect read("x^3*y + 2*x").derivative("z").is_zero()

fn check_derivative<C: Ring>(recipe: Recipe, axis: Axis) {
  polynomial = polynomial_of<C>(recipe)
  var expected = Map<model.Row, C>()
  for row, coefficient in table_of(polynomial) {
    var lowered = copy row
    lowered[Int(axis)] -= 1
    for _ in 0..row[Int(axis)] { model.add_term(edit expected, lowered, coefficient) }
  }

  expect table_of(polynomial.derivative(axis)) == expected
}

test "a derivative matches the model, even where 1 + 1 is 0" (recipe: Recipe, axis: Axis) {
  check_derivative<Rational>(recipe, axis)
  check_derivative<Modulo<2>>(recipe, axis)
}

fn substituted(text: Str, replacements: [(Str, Str)]) -> Text {
  "{read(text).substitute(Map.of(replacements, ((name, value)) => ("{name}", read(value))))}"
}

expect substituted("x^2*y + z", [("x", "y"), ("y", "x")]) == "x*y^2 + z"
expect substituted("x^2*z - y", [("x", "x + 1"), ("w", "5")]) == "x^2*z + 2*x*z - y + z"
expect substituted("x*y + 3", [("x", "0")]) == "3"
expect substituted("x^9223372036854775807", [("x", "y^2")]) fails DegreeOverflow {}

test "a long polynomial is shifted promptly" {
  // Modulo a prime p, the sum of x^0 to x^(p - 1) is (x - 1)^(p - 1).
  x = Polynomial<Axis, Modulo<2003>>.variable(:x)
  all_powers = Polynomial.sum(List.filled_by(2003, exponent => x.pow(exponent)))
  shift = Map.of_pairs([(Axis.x, x.add(Polynomial.from_int(1)))])
  expect all_powers.substitute(shift) == x.pow(2002)
}

test "a high power that stays short isn't reached by way of a long one" {
  // Modulo 2, (x + 1)^n is x^n + 1 if n is a power of 2.
  x = Polynomial<Axis, Modulo<2>>.variable(:x)
  sparse = x.pow(1 << 40).add(x.pow(each(1, 1 << 20)))
  expect sparse.substitute(Map.of_pairs([(Axis.x, x.add(Polynomial.from_int(1)))])) == sparse
}

fn check_substitution<C: Ring>(recipe: Recipe, recipes: [ShortRecipe?; 3]) {
  var replacements = Map<Axis, Polynomial<Axis, C>>(), parts = List<Polynomial<Axis, C>>()
  for at, axis in Axis.all {
    if recipes[at] is some(each) { replacements[axis] = polynomial_of<C>(each) }
  }

  for (n, exponents) in recipe {
    var product = Polynomial<Axis, C>.from_int(n)
    for at, axis in Axis.all {
      factor = replacements.get(axis) else Polynomial<Axis, C>.variable(axis)
      for _ in 0..exponents[at] { product = product.mul(factor) }
    }

    parts.push(product)
  }

  expect polynomial_of<C>(recipe).substitute(replacements) == Polynomial.sum(parts)
}

test "substituting is multiplying out each term" (recipe: Recipe, recipes: [ShortRecipe?; 3]) {
  check_substitution<Rational>(recipe, recipes)
  check_substitution<Modulo<2>>(recipe, recipes)
  check_substitution<Modulo<6>>(recipe, recipes)
}

test "a high power stays short when it has a longer coefficient too" {
  (x, y) = (Polynomial<Axis, Modulo<2>>.variable(:x), Polynomial<Axis, Modulo<2>>.variable(:y))
  one = Polynomial<Axis, Modulo<2>>.from_int(1)
  sparse = x.pow(1 << 40).add(x).mul(y.add(one))
  expect sparse.substitute(Map.of_pairs([(Axis.x, x.add(one))])) == sparse
}

test "a zero cancels its terms before the other replacements can overflow" {
  half = "w^{1 << 62}"
  expect substituted("a*b*c + 1", [("a", "0"), ("b", half), ("c", half)]) == "1"
}

test "terms may have more variables than are ever nested" {
  var product = Polynomial<Int, Modulo<101>>.from_int(1)
  var doubling = Map<Int, Polynomial<Int, Modulo<101>>>()
  for at in 0..100 {
    variable = Polynomial<Int, Modulo<101>>.variable(at)
    product = product.mul(variable)
    doubling[at] = variable.add(variable)
  }

  // Modulo 101, 2^100 is 1.
  formula = product.add(product.pow(2))
  expect formula.substitute(doubling) == formula
}

test "each of 40 variables in a product may become the same sum" {
  names = List.filled_by(40, at => "x{at}")
  found = read(names.join("*")).substitute(Map.of(names, name => (copy name, read("t + 1"))))
  expect found == read("t + 1").pow(40) and found.terms.size == 41
  expect found.coefficient(Monomial<Text>("t", 20)) == Rational(137_846_528_820)
}

expect read("x^2*y - 1/2").evaluate(name => Rational(if name == "x" { 3 } else { 2 }))
  == Rational(35, 2)

fn value_where(text: Str, x: Rational, y: Rational) -> Rational {
  read(text).evaluate(name => if name == "x" { x } else { y })
}

// The first is summed term by term, and the others in halves.
expect value_where("x^8 + x*y", Rational(1, 2), Rational(-2)) == Rational(-255, 256)
expect value_where("x^9 + x*y", Rational(1, 2), Rational(-2)) == Rational(-511, 512)
expect value_where("x^10 + x^9*y + 3", Rational(0), Rational(5)) == Rational(3)

data Unknown { name: Text }

expect read("x + y")
  .evaluate(name => if name == "x" { Rational(1) } else { fail Unknown { name } }) fails Unknown {
    name: "y",
  }

test "the first term's unknown variable is the one that fails, whatever the degree" {
  formula = read(each("a^2 + b*c*d", "a^20 + b^10*c^10*d^10"))
  expect formula.evaluate(name => if name == "c" {
    Rational(1)
  } else {
    fail Unknown { name }
  }) fails Unknown { name: "b" }
}

test "a value is the sum of its terms' values" (recipes: [Recipe; 2], point: [i8; 3]) {
  // Most of these products have a degree that's high enough to be taken in halves.
  formula = polynomial_of<Rational>(recipes[0]).mul(polynomial_of<Rational>(recipes[1]))
  var expected = Rational(0)
  for row, coefficient in table_of(formula) {
    var product = copy coefficient
    for at in 0..3 {
      for _ in 0..row[at] { product = product.mul(Rational(point[at], 6)) }
    }

    expected = expected.add(product)
  }

  expect formula.evaluate(axis => Rational(point[Int(axis)], 6)) == expected
}

test "substituting and then evaluating is evaluating at the replacements' values" (
  recipe: Recipe,
  for_x: Recipe,
  for_z: Recipe,
  point: [u8; 3],
) {
  polynomial = polynomial_of<Modulo<101>>(recipe)
  replacements = Map.of_pairs([
    (Axis.x, polynomial_of<Modulo<101>>(for_x)),
    (Axis.z, polynomial_of<Modulo<101>>(for_z)),
  ])
  values = point.map(n => ring.from_int<Modulo<101>>(n))
  moved = Axis.all.map(
    axis => replacements.get(axis)?.evaluate(each => values[Int(each)]) else values[Int(axis)]
  )
  result = polynomial.substitute(replacements)
  _ = table_of(result)
  expect result.evaluate(axis => values[Int(axis)]) == polynomial.evaluate(axis => moved[Int(axis)])
}

test "a value is the remainder of dividing by the variable less that number" {
  formula = read(List.filled_by(100, at => "{at}*x^{at}").join(" + "))
  expect formula.divide([read("x - 7300/7301")]).remainder
    == Polynomial<Text, Rational>.constant(formula.evaluate(_ => Rational(7300, 7301)))
}

fn word(value: Int) -> Polynomial<Axis, Word> { Polynomial.constant(Word { value }) }

// These calls double or square their way to a coefficient, and mustn't go past it.
test "a coefficient that fits is reached without overflow" (n: Int, base: i16, exponent: u8) {
  x = Polynomial<Axis, Word>.variable(:x)
  expect Polynomial<Axis, Word>.from_int(n) == word(n)
  if n > 0 {
    expect x.pow(n).derivative(:x).terms[0].coefficient.value == n
  }

  // This takes the highest power that fits.
  var highest = 0, expected = 1
  while highest < exponent and expected.checked_mul(base) is some(next) {
    (highest, expected) = (highest + 1, next)
  }

  expect x.pow(highest).evaluate(_ => Word { value: base }).value == expected
  expect word(base).pow(highest) == word(expected)
  expect x.pow(highest).substitute(Map.of_pairs([(Axis.x, word(base))])) == word(expected)
}

data Gaussian { real: Int, imaginary: Int }

Gaussian is Ring {
  fn zero() -> Gaussian { Gaussian { real: 0, imaginary: 0 } }
  fn one() -> Gaussian { Gaussian { real: 1, imaginary: 0 } }
  fn neg(self) -> Gaussian { Gaussian { real: -@real, imaginary: -@imaginary } }

  fn add(self, other: Gaussian) -> Gaussian {
    Gaussian { real: @real + other.real, imaginary: @imaginary + other.imaginary }
  }

  fn mul(self, other: Gaussian) -> Gaussian {
    Gaussian {
      real: @real * other.real - @imaginary * other.imaginary,
      imaginary: @real * other.imaginary + @imaginary * other.real,
    }
  }
}

Gaussian is Shown {
  fn text(self) -> Text {
    if @imaginary == 0 { "{@real}" } else { "{@real}+{@imaginary}i" }
  }
}

test "a coefficient that's a sum keeps its own sign, in parentheses" {
  x = Polynomial<Axis, Gaussian>.variable(:x)
  root = Polynomial<Axis, Gaussian>.constant(Gaussian { real: -1, imaginary: 2 })
  expect "{x.pow(2).add(root.mul(x)).add(root)}" == "x^2 + (-1+2i)*x + (-1+2i)"
}

test "huge powers that have few terms come at once" {
  (x, n) = (read("x"), Int.max_value())
  expect x.pow(n) == read("x^{n}")
  expect read("x^{n} + x + 1").evaluate(_ => Rational(-1)) == Rational(-1)
  expect substituted("x^1000000000000000000 + y", [("x", "y"), ("y", "x")])
    == "y^1000000000000000000 + x"
}

test "so do those of a sum, modulo 2" {
  parts = [0, 1, 2, 3].map(at => Polynomial<Int, Modulo<2>>.variable(at)) + [Polynomial.from_int(1)]
  expect Polynomial.sum(parts).pow(1 << 40) == Polynomial.sum(parts.map(part => part.pow(1 << 40)))
}
