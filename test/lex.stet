// Completes drawn systems in lex order, each of which has to be right and take under 10 s. Each is
// three formulas in x, y and z, with up to four terms of degree at most 3. In 300 they're all
// equations, and in 150 one is listed as not zero.
import polynomials { Basis, TermOrder }
import random
import ./shared {
  Formula, Row, WrongAnswer, check_time, draw_terms, equation_of, fix_types_for_prover, plenty,
  promptly, variables,
}

// One of the slowest systems that a search found, when it's ranked y, x, z.
const slowest_known: [[Row; 4]; 3] = [
  [[5, 0, 2, 1], [9, 0, 2, 0], [-5, 0, 0, 3], [-8, 2, 1, 0]],
  [[-9, 3, 0, 0], [8, 0, 2, 1], [5, 1, 0, 0], [-2, 3, 0, 0]],
  [[-8, 0, 0, 1], [-9, 0, 1, 1], [7, 0, 3, 0], [-9, 3, 0, 0]],
]

fn draw_equation(edit rng: random.Rng) -> Formula {
  var rows = List<Row>()
  while rows.size < 4 {
    row = [rng.below(9) - 4, rng.below(4), rng.below(4), rng.below(4)]
    if row[1..].sum() <= 3 { rows.push(row) }
  }

  equation_of(rows)
}

// Whether the divisors say no less than the equations, and no more.
fn are_equivalent(divisors: [Formula], equations: [Formula], order: TermOrder<Text>) -> Bool {
  graded = Basis(equations, 1_000_000)
  equations.all(equation => equation.divide(divisors, order).remainder.is_zero())
    and divisors.all(divisor => graded.compare(divisor, Formula.zero()) is :same)
}

// Returns how long the system took to complete.
fn check(equations: [Formula], ranking: [Text]) -> Duration {
  system = "{equations} ranked {ranking}"
  (order, start) = (TermOrder.lex(ranking), Clock.monotonic())
  var basis = Basis(equations, 0, order)
  while not basis.is_complete() {
    // Short stretches let a slow system fail, where one long one would hang.
    basis = basis.continued(10)
    check_time(start, 10s, system)
  }

  elapsed = Clock.monotonic() - start
  if not are_equivalent(basis.divisors(), equations, order) { fail WrongAnswer { problem: system } }
  elapsed
}

// Nothing cancels here, whichever of these is listed.
fn check_known_lists() {
  equations = [
    equation_of([[8, 2, 0, 1], [-7, 1, 1, 1], [-3, 0, 3, 0], [-1, 0, 0, 0]]),
    equation_of([[-7, 3, 0, 0], [5, 1, 1, 0], [-6, 1, 0, 1], [4, 0, 0, 3]]),
  ]

  f = equation_of([[7, 2, 1, 0], [5, 1, 1, 0], [-8, 1, 0, 1], [-4, 0, 0, 0]])
  (sum, order) = (equation_of([[1, 1, 0, 0], [1, 0, 1, 0]]), TermOrder<Text>.lex())
  lists: List<List<Formula>> = [[f], [f.mul(sum)], [f.pow(2)], [f, sum]]
  for nonzero in lists {
    basis = promptly(equations, plenty, order, nonzero)
    leads = basis.divisors().filter_map(divisor => divisor.leading_term(order)?.monomial)
    if basis.consistency() is not :consistent
        or basis.divisors() != Basis(equations, plenty, order).divisors()
        or leads.map(lead => "{lead}").join(" ") != "y^9 x*z^11 x*y*z^2 x*y^3 x^2*z x^3" {
      fail WrongAnswer { problem: "{equations} with {nonzero} listed" }
    }
  }
}

// The listed formula may be squared, and may be a factor of an equation, so that it cancels.
fn check_drawn_list(edit rng: random.Rng) {
  var equations: List<Formula> = [draw_terms(edit rng, 3), draw_terms(edit rng, 3)]
  var ranking = copy variables
  rng.shuffle(edit ranking)
  (formula, order) = (draw_terms(edit rng, 3), TermOrder.lex(ranking))
  if rng.below(4) == 0 { equations[0] = equations[0].mul(formula) }
  nonzero: List<Formula> = [formula.pow(1 + rng.below(2))]
  divisors = promptly(equations, plenty, order, nonzero).divisors()
  if not are_equivalent(divisors, Basis(equations, plenty, nonzero: nonzero).divisors(), order) {
    fail WrongAnswer { problem: "{equations} with {nonzero} listed, ranked {ranking}" }
  }
}

fn check_lists() {
  var rng = random.new(1)
  for _ in 0..150 { check_drawn_list(edit rng) }
  check_known_lists()
}

fn main() {
  fix_types_for_prover()
  check_lists()

  var rng = random.new(1), ranking = copy variables, slowest = 0s
  for _ in 0..300 {
    equations = [draw_equation(edit rng), draw_equation(edit rng), draw_equation(edit rng)]
    rng.shuffle(edit ranking)
    slowest = max(slowest, check(equations, ranking))
  }

  Log.line("the slowest that was drawn: {slowest.ms()} ms")
  known = check(slowest_known.map(rows => equation_of(rows)), ["y", "x", "z"])
  Log.line("the slowest that's known: {known.ms()} ms")
}
