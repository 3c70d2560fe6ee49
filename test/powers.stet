// Raises sums to high powers. Each has to be right, and come within its time.
import polynomials { Basis, Polynomial, Rational }
import ./shared { Formula, WrongAnswer, plenty, within }

fn sum_of(names: Str) -> Formula {
  Formula.sum(names.char_list().map(name => Formula.variable("{name}")))
}

fn coefficient_of(term: Formula, formula: Formula) -> Rational {
  formula.coefficient(term.terms[0].monomial)
}

fn product_of(names: Str) -> Formula {
  var product = Formula.from_int(1)
  for name in names.chars { product = product.mul(Formula.variable("{name}")) }
  product
}

fn circle() -> Basis<Text, Rational> {
  Basis([sum_of("c").pow(2).add(sum_of("s").pow(2)).sub(Formula.from_int(1))], plenty)
}

fn check_five_terms() {
  p = sum_of("xyzw").add(Formula.from_int(1))
  power = within(20s, "p^40", () => p.pow(40))
  replacements = Map<Text, Formula>.of_pairs([("x", p)])
  if power.terms.size != 135_751
      or coefficient_of(product_of("xyzw"), power) != Rational(2_193_360)
      or "{power.evaluate(_ => Rational(1))}" != "9094947017729282379150390625"
      or power != within(20s, "p for x in x^40", () => sum_of("x").pow(40).substitute(replacements))
      or power != within(20s, "p^40 on the circle", () => circle().pow(p, 40)) {
    fail WrongAnswer { problem: "p^40" }
  }
}

fn check_eight_terms() {
  power = within(20s, "eight variables to the 16th", () => sum_of("abcdefgh").pow(16))
  if power.terms.size != 245_157
      or coefficient_of(product_of("abcdefgh").pow(2), power) != Rational(81_729_648_000) {
    fail WrongAnswer { problem: "eight variables to the 16th" }
  }
}

fn main() {
  check_five_terms()
  check_eight_terms()
}
