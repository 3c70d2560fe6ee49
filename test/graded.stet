// Completes small systems whose fractions can swell in the graded orders. Each has to be right and
// take under 10 s.
import polynomials { TermOrder }
import ./systems { Row, WrongAnswer, equation_of, plenty, promptly }

const first_known: [[Row; 4]; 4] = [
  [[-7, 4, 1, 0], [1, 3, 2, 0], [-6, 3, 1, 0], [5, 0, 1, 5]],
  [[9, 3, 2, 0], [7, 0, 0, 6], [5, 0, 0, 0], [0, 0, 0, 0]],
  [[-4, 4, 1, 1], [-2, 2, 1, 2], [-2, 0, 3, 3], [-1, 0, 1, 0]],
  [[-1, 4, 1, 1], [-1, 4, 0, 2], [-5, 2, 3, 0], [0, 0, 0, 0]],
]

const second_known: [[Row; 4]; 4] = [
  [[-3, 1, 1, 3], [-6, 0, 2, 2], [8, 0, 1, 0], [-1, 0, 0, 5]],
  [[-3, 2, 0, 4], [3, 0, 4, 1], [-5, 0, 0, 2], [0, 0, 0, 0]],
  [[2, 3, 0, 1], [7, 2, 2, 1], [-8, 1, 2, 2], [3, 1, 0, 4]],
  [[-8, 3, 2, 1], [-6, 3, 0, 1], [1, 1, 5, 0], [5, 0, 3, 2]],
]

fn check_known(system: [[Row; 4]], order: TermOrder<Text>, expected: Str) {
  equations = system.map(rows => equation_of(rows))
  start = Clock.monotonic()
  whole = promptly(equations, plenty, order)
  Log.line("{expected}: {(Clock.monotonic() - start).ms()} ms")
  in_parts = promptly(equations, 3000, order).continued(plenty)
  if "{whole.divisors()}" != expected or "{in_parts.divisors()}" != expected {
    fail WrongAnswer { system: "{equations}" }
  }
}

fn main() {
  for order in [TermOrder<Text>.graded_reverse_lex(), TermOrder<Text>.graded_lex()] {
    check_known(first_known, order, "[y, x^4, z^6 + 5/7]")
    check_known(second_known, order, "[y, z^2, x^3*z]")
  }
}
