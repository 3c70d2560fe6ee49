import sim
import tasks
import ./samples { Axis, Exponents, monomial_of }

expect "{monomial_of([2, 0, 1])}" == "x^2*z"
expect "{monomial_of([0, 0, 0])}" == "1"
expect Monomial<Text>("b").mul(Monomial("a")).powers.map(power => power.variable) == ["a", "b"]

test "monomials act as their lists of exponents do" (a: Exponents, b: Exponents) {
  (left, right) = (monomial_of(a), monomial_of(b))
  expect Axis.all.map(axis => left.exponent(axis)) == [a[0], a[1], a[2]]
  expect left.degree == a[0] + a[1] + a[2]
  expect left.mul(right) == monomial_of(List.filled_by(3, at => a[at] + b[at]))
  expect left.lcm(right) == monomial_of(List.filled_by(3, at => max(a[at], b[at])))

  differences = List.filled_by(3, at => a[at] - b[at])
  is_multiple = differences.all(difference => difference >= 0)
  expect right.divides(left) == is_multiple
  expect left.div(right) == if is_multiple { some(monomial_of(differences)) } else { none }
}

test "a degree that doesn't fit is refused, and not wrapped" {
  largest = Monomial(Axis.x, Int.max_value())
  expect Monomial(Axis.x, Int.max_value() - 1).mul(Monomial(Axis.x)) == largest
  expect largest.mul(Monomial(each(Axis.x, Axis.y))) fails DegreeOverflow {}
  expect largest.lcm(Monomial(Axis.x)) == largest
  expect largest.lcm(Monomial(Axis.y)) fails DegreeOverflow {}
}

data Sensor { room: Int, number: Int }

// This forgets the number, so two sensors in one room tie.
Sensor is Variable {
  fn comes_before(self, other: Sensor) -> Bool { @room < other.room }
}

test "variables that tie are a caller's bug, and aren't given an arbitrary order" {
  sim.allow_panics(1)
  (first, second) = (Sensor { room: 1, number: 1 }, Sensor { room: 1, number: 2 })
  expect tasks.isolated(() => Monomial(first).mul(Monomial(second))) fails tasks.StopReport { .. }
}
