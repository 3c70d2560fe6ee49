// Models that list formulas which aren't zero.

import ./basis { Basis, CutShort }
import ./monomial { DegreeOverflow }
import ./polynomial { Polynomial }
import ./rational { Rational }
import ./samples { Modulo, Side, given, plenty, read }
import ./term_order { TermOrder }

fn printed(basis: Basis<Text, Rational>) -> List<Text> {
  expect basis.is_complete()
  basis.divisors().map(divisor => "{divisor}")
}

test "a mass that isn't zero cancels" {
  basis = given(["m*u - m*v"], ["m"])
  expect printed(basis) == ["u - v"] and basis.consistency() == :consistent
  expect basis.reduce(read("u + v")) == read("2*v")
  expect basis.mul(read("u"), read("u")) == read("v^2")
  expect basis.compare(read("m"), read(each("0", "1"))) == :different
}

expect printed(given(["m*u - m*v"], ["m", "3", "m"])) == ["u - v"]
expect printed(given(["m*u - m*v"], ["k*m"])) == ["u - v"]
expect printed(given(["m^3*u - m^3*v"], ["m"])) == ["u - v"]
expect given(["m*u - m*v"], ["k"]).compare(read("u"), read("v")) == :different
expect given(["m*u - m*v"], []).compare(read("u"), read("v")) == :different

const collision: List<Str> = [
  "m1*u1 + m2*u2 - m1*v1 - m2*v2",
  "m1*u1^2 + m2*u2^2 - m1*v1^2 - m2*v2^2",
]

const collision_law: List<Text> = ["u1 - u2 + v1 - v2", "m1*u2 + m2*u2 - 2*m1*v1 + m1*v2 - m2*v2"]

test "momentum and energy give the law of a collision" {
  (approach, retreat) = (read("u1 - u2"), read("v2 - v1"))
  basis = given(collision, each(["m1", "u1 - v1"], ["u1 - v1", "m1"]))
  expect printed(basis) == collision_law and basis.compare(approach, retreat) == :same
  expect given(collision, ["m1", "m2"]).compare(approach, retreat) == :different
  expect given(collision, ["u1 - v1"]).compare(approach, retreat) == :different
}

test "the divisors are those of the chosen order" {
  cubic = ["x*z - y^2", "w*x - y*z"]
  graded = given(cubic, ["x"])
  expect printed(graded) == ["y^2 - x*z", "w*y - z^2", "w*x - y*z"]
  expect graded.reduce(read("w*y")) == read("z^2")

  lex = given(cubic, ["x"], order: TermOrder<Text>.lex(["z"]))
  expect printed(lex) == ["w*x^2 - y^3", "-w*x + y*z", "-y^2 + x*z", "-w*y + z^2"]
  expect lex.reduce(read("z^2")) == read("w*y")
}

test "no answer divides by a listed formula" {
  basis = given(["m*a - f"], ["m"])
  expect printed(basis) == ["a*m - f"]
  expect basis.reduce(read("a")) == read("a") and basis.reduce(read("f")) == read("f")
}

expect given(["x^2"], ["m"]).compare(read("x"), read("0")) == :different

test "the caller's types needn't have a value to spare" {
  (left, right) =
    (Polynomial<Side, Modulo<2>>.variable(:left), Polynomial<Side, Modulo<2>>.variable(:right))
  expect Basis([left.mul(right)], plenty, nonzero: [left]).divisors() == [right]
}

test "two circles that touch are contradictory if y isn't zero" {
  circles = ["x^2 + y^2 - 1", "x^2 - 4*x + y^2 + 3"]
  touching = given(circles, [])
  expect touching.consistency() == :consistent
  expect touching.compare(read("y"), read("0")) == :different

  apart = given(circles, ["y"])
  expect apart.consistency() == :contradictory and printed(apart) == ["1"]
  expect apart.compare(read("x"), read("w")) == :same
}

expect given([], ["0"]).consistency() == :contradictory and printed(given([], ["0"])) == ["1"]
expect given([], ["x"]).consistency() == :consistent and printed(given([], ["x"])) == []

test "a collision completes one step at a time, and claims nothing until then" {
  (u1, v1, names) = (read("u1"), read("v1"), Set<Text>.of(["m1", "m2", "u1", "u2", "v1", "v2"]))
  whole = given(collision, ["m1", "u1 - v1"])
  var basis = given(collision, ["m1", "u1 - v1"], 0)
  expect not basis.is_complete()
  while not basis.is_complete() {
    expect basis.consistency() == :unknown and basis.compare(u1, v1) == :unknown
    expect basis.reduce(u1) fails CutShort {}
    for formula in basis.divisors() + [basis.reduce_partly(read("m1*u1^2*v2 + m2*u2 + 1"))] {
      expect formula.variables().all(name => names.has(name))
    }

    expect basis.divisors().all(divisor => whole.compare(divisor, read("0")) == :same)
    basis = basis.continued(1)
  }

  expect printed(basis) == collision_law
  expect basis.consistency() == :consistent and basis.compare(u1, v1) == :different
}

test "a basis that's cut short uses the equations that it has reached" {
  basis = given(collision, ["m1", "u1 - v1"], 1)
  expect basis.compare(read(collision[0]), read("0")) == :same
}

test "a factor cancels only once another has" {
  // k*(a - b) follows from the first, and then the second gives m*c.
  equations = ["m*k*a - m*k*b", "a*d - b*d + m*c"]
  expect printed(given(equations, each(["m", "k"], ["k", "m"]))) == ["c", "a - b"]
}

test "listed formulas that share variables cost a few steps each" {
  var gaps = List<Text>()
  for j in 0..20 {
    for i in 0..j { gaps.push("x{i} - x{j}") }
  }

  nonzero = each(gaps, List.filled(190, gaps[0]), List.filled_by(190, at => "x0 - {at}*x1"))
  basis = given(["u*x0 - u*x1"], nonzero.map(each => each[..]), 10 * nonzero.size)
  expect printed(basis) == ["u"]
}

test "the budget stops the canceling of a high power" {
  basis = given(["m^1000000000*u"], ["m"], 1000)
  expect not basis.is_complete() and not basis.continued(1000).is_complete()
}

// Its inverse takes the degree one higher.
expect given([], ["m^9223372036854775807"]) fails DegreeOverflow {}
