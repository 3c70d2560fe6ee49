import ./model { table_of }
import ./rational { Rational }
import ./samples { Recipe, polynomial_of, read }

expect read("x^2*y - 1/2").evaluate(name => Rational(if name == "x" { 3 } else { 2 }))
  == Rational(35, 2)

fn value_where(text: Str, x: Rational, y: Rational) -> Rational {
  read(text).evaluate(name => if name == "x" { x } else { y })
}

// The first is summed term by term, and the others in halves.
expect value_where("x^8 + x*y", Rational(1, 2), Rational(-2)) == Rational(-255, 256)
expect value_where("x^9 + x*y", Rational(1, 2), Rational(-2)) == Rational(-511, 512)
expect value_where("x^10 + x^9*y + 3", Rational(0), Rational(5)) == Rational(3)

data Unknown { name: Text }

expect read("x + y")
  .evaluate(name => if name == "x" { Rational(1) } else { fail Unknown { name } }) fails Unknown {
    name: "y",
  }

test "the first term's unknown variable is the one that fails, whatever the degree" {
  formula = read(each("a^2 + b*c*d", "a^20 + b^10*c^10*d^10"))
  expect formula.evaluate(name => if name == "c" {
    Rational(1)
  } else {
    fail Unknown { name }
  }) fails Unknown { name: "b" }
}

test "a value is the sum of its terms' values" (recipes: [Recipe; 2], point: [i8; 3]) {
  // Most of these products have a degree that's high enough to be taken in halves.
  formula = polynomial_of<Rational>(recipes[0]).mul(polynomial_of<Rational>(recipes[1]))
  var expected = Rational(0)
  for row, coefficient in table_of(formula) {
    var product = copy coefficient
    for at in 0..3 {
      for _ in 0..row[at] { product = product.mul(Rational(point[at], 6)) }
    }

    expected = expected.add(product)
  }

  expect formula.evaluate(axis => Rational(point[Int(axis)], 6)) == expected
}

test "a value is the remainder of dividing by the variable less that number" {
  formula = read(List.filled_by(100, at => "{at}*x^{at}").join(" + "))
  expect formula.divide([read("x - 7300/7301")]).remainder
    == Polynomial<Text, Rational>.constant(formula.evaluate(_ => Rational(7300, 7301)))
}

test "a huge power of -1 is evaluated at once" {
  expect read("x^{Int.max_value()} + x + 1").evaluate(_ => Rational(-1)) == Rational(-1)
}
