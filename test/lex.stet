// Completes 300 drawn systems in lex order, each of which has to be right and take under 10 s. Each
// is three equations in x, y and z, with up to four terms of degree at most 3.
import polynomials { Basis, Polynomial, Rational, TermOrder }
import random

type Formula = Polynomial<Text, Rational>

const variables: List<Text> = ["x", "y", "z"]

fn draw_equation(edit rng: random.Rng) -> Formula {
  var terms = List<Formula>()
  while terms.size < 4 {
    exponents = [rng.below(4), rng.below(4), rng.below(4)]
    if exponents.sum() > 3 { continue }
    var term = Formula.from_int(rng.below(9) - 4)
    for at, variable in variables {
      term = term.mul(Formula.variable(variable).pow(exponents[at]))
    }

    terms.push(term)
  }

  Formula.sum(terms)
}

// Whether the divisors say no less than the equations, and no more.
fn are_equivalent(divisors: [Formula], equations: [Formula], order: TermOrder<Text>) -> Bool {
  graded = Basis(equations, 1_000_000)
  equations.all(equation => equation.divide(divisors, order).remainder.is_zero())
    and divisors.all(divisor => graded.compare(divisor, Formula.zero()) is :same)
}

data TooSlow { system: Text }
data WrongAnswer { system: Text }

// Returns how long the system took to complete.
fn check(equations: [Formula], ranking: [Text]) -> Duration {
  system = "{equations} ranked {ranking}"
  (order, start) = (TermOrder.lex(ranking), Clock.monotonic())
  var basis = Basis(equations, 0, order)
  while not basis.is_complete() {
    // Short stretches let a slow system fail, where one long one would hang.
    basis = basis.continued(10)
    if Clock.monotonic() - start > 10s { fail TooSlow { system } }
  }

  elapsed = Clock.monotonic() - start
  if not are_equivalent(basis.divisors(), equations, order) { fail WrongAnswer { system } }
  elapsed
}

fn main() {
  var rng = random.new(1), ranking = copy variables, slowest = 0s
  for _ in 0..300 {
    equations = [draw_equation(edit rng), draw_equation(edit rng), draw_equation(edit rng)]
    rng.shuffle(edit ranking)
    slowest = max(slowest, check(equations, ranking))
  }

  Log.line("the slowest took {slowest.ms()} ms")
}
