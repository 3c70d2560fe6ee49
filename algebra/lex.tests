// Small systems whose fractions can swell enormously on the way to a basis in lex order.

import ./basis { Basis }
import ./rational { Rational }
import ./samples { Axis, cubics_of, given, plenty, read }
import ./term_order { TermOrder }

fn in_lex(equations: [Str], first: [Text], budget: Int) -> Basis<Text, Rational> {
  given(equations, budget: budget, order: TermOrder.lex(first))
}

data Outline { leads: List<Text>, sizes: List<Size>, first: Text }

fn outline(equations: [Str], first: [Text] = []) -> Outline {
  (basis, order) = (in_lex(equations, first, plenty), TermOrder.lex(first))
  expect basis.is_complete()
  divisors = basis.divisors()
  Outline {
    leads: divisors.map(divisor => "{divisor.terms_in(order)[0].monomial}"),
    sizes: divisors.map(divisor => divisor.terms.size),
    first: divisors[0].text_in(order),
  }
}

const three: List<Str> = [
  "4*x^2 - x*z^2 + 3*y^2*z",
  "x*z + 3*y*z^2 + 2*y",
  "3*x^2*y - 2*x*y*z - 3*z",
]

test "three equations complete with z ranked first" {
  found = outline(three, ["z"])
  expect found.leads == ["y^17", "x*y", "x^2", "z"] and found.sizes == [16, 17, 17, 17]
  expect found.first.starts_with("y^17 + 4/9*y^16 + 28/81*y^15 ")
  expect found.first.ends_with(" + 32/729*y^3 + 64/2187*y")
}

test "smaller budgets come back, and give no wrong verdict" {
  for budget in [200, 400, 10_000] {
    basis = in_lex(three, ["z"], budget)
    expect basis.compare(read(three[0]), read("0")) != :different
    expect basis.compare(read("x"), read("y"))
      == if basis.is_complete() { :different } else { :unknown }
  }
}

test "50 steps at a time reach the same divisors" {
  var basis = in_lex(three, ["z"], 0)
  while not basis.is_complete() { basis = basis.continued(50) }
  expect basis.divisors() == in_lex(three, ["z"], plenty).divisors()
}

test "a system with 12 solutions" {
  found =
    outline(["-4*x^2 - 4*x*z - 7*y*z^2", "-x^2 + 2*x*z + x - 4*y^2", "-2*x*y*z - 2*x - y*z^2 - 4"])

  expect found.leads == ["z^12", "y", "x"]
  expect found.first
    == "z^12 + z^11 + 211/980*z^10 + 481/735*z^9 - 5452/735*z^8 - 688/105*z^7"
      + " - 4448/5145*z^6 - 30976/5145*z^5 + 6592/735*z^4 + 1024/245*z^3 - 8192/5145*z^2"
      + " + 32768/5145*z - 32768/5145"
}

test "a system where z doesn't always decide y" {
  found = outline([
    "3*x^2*z - 2*x*y^2 - 4*x*y*z + 2*z",
    "-4*x^2 - x*y - 4*x*z^2 + 4*y*z",
    "2*x*y^2 - 3*x*z - 3*x - 2*y*z",
  ])

  expect found.leads == ["z^13", "y*z", "x"] and found.sizes == [13, 13, 13]
  expect found.first.starts_with("z^13 - 2/3*z^12 + 1/24*z^11 ")
  expect found.first.ends_with(" - 777/128*z^2 - 99/128*z")
}

test "a system where x is free if y and z are 0" {
  found = outline([
    "6*x^2*y + 2*x^2*z + 2*z",
    "-2*x^2*y - 3*x*y^2 + y*z^2 - 2*y*z",
    "x*y*z + 3*x*z^2 - 2*x*z - 3*y",
  ])

  expect found.leads == ["z^10", "y", "x*z^2", "x^2*z"]
  expect found.first
    == "z^10 - 23/3*z^9 + 887/48*z^8 - 1805/96*z^7 - 41/48*z^6 + 1967/96*z^5"
      + " - 347/16*z^4 + 375/32*z^3 - 117/32*z^2 + 9/16*z"
}

// A step's time depends on the size of the fractions, and unlike the time, that always repeats.
test "a small budget leaves small fractions, however the variables are ranked" (
  seed: u64,
  first: List<Axis>,
) {
  var basis = Basis(cubics_of<Rational>(seed), 0, TermOrder.lex(first))
  for _ in 0..40 {
    basis = basis.continued(10)
    terms = basis.divisors().flat_map(divisor => divisor.terms)
    expect terms.all(term => term.coefficient.denominator.magnitude.bit_length() < 50_000)
  }
}

test "definitions are substituted, wherever they're listed" {
  equations = [
    "y^2 - 2*c*z - b*f",
    "f - 3*z^2 - y*z - y",
    "c*e - b*z + 3*a*f",
    "b - 3*f*z + 2",
    "a - 3*e*y + 2*c - 2*b*d",
    "d - 2*f*z - 2*e*z - 2",
    "c - 2*f*y + 2*f^2",
    "e + 2*f*y - 3",
  ]

  expect in_lex(equations, [], 2_000).is_complete()
  expect outline(equations).leads == ["z^21", "y", "f", "e", "d", "c", "b", "a"]
}

// With padding, this would take over 30,000 steps.
test "a system whose fractions stay short isn't slowed down" {
  switches = "abcdefghi".char_list().map(name => "{name}^2 - {name}")
  rules = ["a*e - b + c*h - d*i + f", "b*g + a - e*i + d*h - 1", "c*d - a*f + g - h*i + e"]
  equations = switches.map(each => each[..]) + rules
  expect in_lex(equations, [], 15_000).is_complete()
}
