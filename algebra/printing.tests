// How variables are printed.

import ./monomial { Monomial }
import ./polynomial { Polynomial }
import ./rational { Rational }
import ./samples { Formula }
import ./term_order { TermOrder }

fn numbered(variable: Int) -> Polynomial<Int, Rational> { Polynomial.variable(variable) }

fn named(variable: Str) -> Formula { Formula.variable(variable) }

test "a variable that looks like a number is bracketed" {
  expect "{numbered(1).add(Polynomial.from_int(1))}" == "[1] + 1"
  expect "{numbered(2).pow(3)}" == "[2]^3"
  expect "{numbered(1).mul(numbered(2)).mul(Polynomial.from_int(3))}" == "3*[1]*[2]"
  expect "{numbered(-1).add(numbered(-2))}" == "[-2] + [-1]"
  expect "{numbered(0)}" == "[0]"
  expect "{Polynomial<Char, Rational>.variable('7')}" == "[7]"
}

test "so is one that looks like a formula, or like nothing" {
  expect "{named("a+b").pow(2)}" == "[a+b]^2"
  expect "{named("-a").add(named("b")).pow(2)}" == "[-a]^2 + 2*[-a]*b + b^2"
  expect "{named("b").sub(named("-a"))}" == "-[-a] + b"
  expect "{named("").mul(Formula.from_int(2))}" == "2*[]"
  expect "{named("dx/dt").mul(named("wind speed"))}" == "[dx/dt]*[wind speed]"
}

test "a monomial and text_in bracket it too" {
  expect "{Monomial<Int>(1)}" == "[1]" and "{Monomial<Int>.one()}" == "1"
  expect named("b").add(named("-a")).text_in(TermOrder<Text>.lex(["b"])) == "b + [-a]"
}

test "a name is printed as it is" {
  parts = [named("sin(t)").pow(2), named("arm.length"), named("x[1]"), named("θ")]
  expect "{Formula.sum(parts)}" == "sin(t)^2 + arm.length + x[1] + θ"
}
