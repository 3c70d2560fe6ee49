// Raises sums to high powers. Each has to be right, and come within its time.
import polynomials { Basis, Polynomial, Rational }
import random
import ./shared { Formula, WrongAnswer, fix_types_for_prover, plenty, within }

fn sum_of(names: Str) -> Formula {
  Formula.sum(names.char_list().map(name => Formula.variable("{name}")))
}

fn coefficient_of(term: Formula, formula: Formula) -> Rational {
  formula.coefficient(term.terms[0].monomial)
}

fn product_of(names: Str) -> Formula {
  var product = Formula.from_int(1)
  for name in names.chars { product = product.mul(Formula.variable("{name}")) }
  product
}

fn circle() -> Basis<Text, Rational> {
  Basis([sum_of("c").pow(2).add(sum_of("s").pow(2)).sub(Formula.from_int(1))], plenty)
}

fn check_five_terms() {
  p = sum_of("xyzw").add(Formula.from_int(1))
  power = within(20s, "p^40", () => p.pow(40))
  replacements = Map<Text, Formula>.of_pairs([("x", p)])
  if power.terms.size != 135_751
      or coefficient_of(product_of("xyzw"), power) != Rational(2_193_360)
      or "{power.evaluate(_ => Rational(1))}" != "9094947017729282379150390625"
      or power != within(20s, "p for x in x^40", () => sum_of("x").pow(40).substitute(replacements))
      or power != within(20s, "p^40 on the circle", () => circle().pow(p, 40)) {
    fail WrongAnswer { problem: "p^40" }
  }
}

fn check_eight_terms() {
  power = within(20s, "eight variables to the 16th", () => sum_of("abcdefgh").pow(16))
  if power.terms.size != 245_157
      or coefficient_of(product_of("abcdefgh").pow(2), power) != Rational(81_729_648_000) {
    fail WrongAnswer { problem: "eight variables to the 16th" }
  }
}

// Draws up to seven terms in up to six variables. The coefficients have one digit or nine, or are
// fractions.
fn draw_sum(edit rng: random.Rng) -> Formula {
  (variables, kind, count) = (1 + rng.below(6), rng.below(3), 2 + rng.below(6))
  var sum = Formula.zero()
  while sum.terms.size < count {
    numerator = 1 + rng.below(if kind == 0 { 999_999_999 } else { 9 })
    var term = Formula.constant(Rational(numerator, if kind == 1 { 1 + rng.below(9) } else { 1 }))
    for _ in 0..rng.below(count) {
      term = term.mul(Formula.variable("{"cstuvw".char_list()[rng.below(variables)]}"))
    }

    sum = Formula.sum([sum, term])
  }

  sum
}

data Multiplied { exponent: Size, power: Formula, limit: Duration }

// Multiplies by the base for a while. The limit is a multiple of the time that this took, so a slow
// machine doesn't change the verdict.
fn multiplied<E>(times_base: fn(Formula) -> Formula fails E) -> Multiplied {
  var power = Formula.from_int(1), exponent = 0
  start = Clock.monotonic()
  while Clock.monotonic() - start < 200ms {
    power = times_base(power)
    exponent += 1
  }

  Multiplied { exponent, power, limit: (Clock.monotonic() - start) * 2 + 200ms }
}

fn check_pace(base: Formula) {
  Multiplied { exponent, power, limit } = multiplied(each => each.mul(base))
  problem = "({base})^{exponent}"
  if within(limit, problem, () => base.pow(exponent)) != power { fail WrongAnswer { problem } }

  // The lower power is one that the higher might be built on.
  formula = sum_of("x").pow(exponent).add(sum_of("x").pow(exponent / 2))
  replacements = Map<Text, Formula>.of_pairs([("x", base)])
  substituted = within(limit, "{problem}, substituted", () => formula.substitute(replacements))
  if substituted != power.add(base.pow(exponent / 2)) { fail WrongAnswer { problem } }
}

fn check_pace_modulo(basis: Basis<Text, Rational>, base: Formula) {
  Multiplied { exponent, power, limit } = multiplied(each => basis.mul(each, base))
  problem = "({base})^{exponent} on the circle"
  if within(limit, problem, () => basis.pow(base, exponent)) != power
      or basis.pow(base, 3) != basis.reduce(base.pow(3)) {
    fail WrongAnswer { problem }
  }
}

fn main() {
  fix_types_for_prover()
  var rng = random.new(1)
  for _ in 0..16 {
    base = draw_sum(edit rng)
    check_pace(base)
    check_pace_modulo(circle(), base)
  }

  check_five_terms()
  check_eight_terms()
}
