// Completes small systems whose fractions can swell in the graded orders. Each has to be right and
// take under 10 s.
import polynomials { Basis, Rational, TermOrder }
import random
import ./shared {
  Formula, Row, WrongAnswer, check_time, draw_terms, equation_of, fix_types_for_prover, plenty,
  promptly, variables,
}

const first_known: [[Row; 4]; 4] = [
  [[-7, 4, 1, 0], [1, 3, 2, 0], [-6, 3, 1, 0], [5, 0, 1, 5]],
  [[9, 3, 2, 0], [7, 0, 0, 6], [5, 0, 0, 0], [0, 0, 0, 0]],
  [[-4, 4, 1, 1], [-2, 2, 1, 2], [-2, 0, 3, 3], [-1, 0, 1, 0]],
  [[-1, 4, 1, 1], [-1, 4, 0, 2], [-5, 2, 3, 0], [0, 0, 0, 0]],
]

const second_known: [[Row; 4]; 4] = [
  [[-3, 1, 1, 3], [-6, 0, 2, 2], [8, 0, 1, 0], [-1, 0, 0, 5]],
  [[-3, 2, 0, 4], [3, 0, 4, 1], [-5, 0, 0, 2], [0, 0, 0, 0]],
  [[2, 3, 0, 1], [7, 2, 2, 1], [-8, 1, 2, 2], [3, 1, 0, 4]],
  [[-8, 3, 2, 1], [-6, 3, 0, 1], [1, 1, 5, 0], [5, 0, 3, 2]],
]

fn check_known(system: [[Row; 4]], order: TermOrder<Text>, expected: Str) {
  equations = system.map(rows => equation_of(rows))
  start = Clock.monotonic()
  whole = promptly(equations, plenty, order)
  Log.line("{expected}: {(Clock.monotonic() - start).ms()} ms")
  in_parts = promptly(equations, 3000, order).continued(plenty)
  if "{whole.divisors()}" != expected
      or "{in_parts.divisors()}" != expected
      or equations.any(equation => not whole.reduce(equation).is_zero()) {
    fail WrongAnswer { problem: "{equations}" }
  }
}

data Swollen { system: Text, bits: Int }

// A step's time depends on the length of the fractions, and unlike the time, that always repeats.
fn with_short_fractions(equations: [Formula], order: TermOrder<Text>) -> Basis<Text, Rational> {
  (system, start) = ("{equations}", Clock.monotonic())
  var basis = Basis(equations, 0, order)
  while not basis.is_complete() {
    basis = basis.continued(200)
    terms = basis.divisors().flat_map(divisor => divisor.terms)
    bits = terms.map(term => term.coefficient.denominator.magnitude.bit_length()).max() else 0
    if bits > 10_000 { fail Swollen { system, bits } }
    check_time(start, 10s, system)
  }

  basis
}

// Draws four equations of degree up to 5. Their bases in the two orders check each other.
fn check_drawn(edit rng: random.Rng) {
  equations = List.filled(4, 5).map(degree => draw_terms(edit rng, degree))
  var ranking = copy variables
  rng.shuffle(edit ranking)
  bases = [TermOrder.graded_reverse_lex(ranking), TermOrder.graded_lex(ranking)].map(
    order => with_short_fractions(equations, order)
  )
  for at, basis in bases {
    formulas = bases[1 - at].divisors() + equations[..]
    if formulas.any(formula => not basis.reduce(formula).is_zero()) {
      fail WrongAnswer { problem: "{equations} ranked {ranking}" }
    }
  }
}

fn main() {
  fix_types_for_prover()
  var rng = random.new(1)
  for _ in 0..12 { check_drawn(edit rng) }
  for order in [TermOrder<Text>.graded_reverse_lex(), TermOrder<Text>.graded_lex()] {
    check_known(first_known, order, "[y, x^4, z^6 + 5/7]")
    check_known(second_known, order, "[y, z^2, x^3*z]")
  }
}
