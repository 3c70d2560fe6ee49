// Completes 300 drawn systems in lex order, each of which has to be right and take under 10 s. Each
// is three equations in x, y and z, with up to four terms of degree at most 3.
import polynomials { Basis, Polynomial, Rational, TermOrder }
import random

type Formula = Polynomial<Text, Rational>

const variables: List<Text> = ["x", "y", "z"]

fn draw_equation(edit rng: random.Rng) -> Formula {
  var terms = List<Formula>()
  while terms.size < 4 {
    exponents = [rng.below(4), rng.below(4), rng.below(4)]
    if exponents.sum() > 3 { continue }
    var term = Formula.from_int(rng.below(9) - 4)
    for at, variable in variables {
      term = term.mul(Formula.variable(variable).pow(exponents[at]))
    }

    terms.push(term)
  }

  Formula.sum(terms)
}

fn implies(basis: Basis<Text, Rational>, equations: [Formula]) -> Bool {
  equations.all(equation => basis.compare(equation, Formula.zero()) is :same)
}

data TooSlow { system: Text }
data WrongAnswer { system: Text }

// Returns how long the system took to complete.
fn check(equations: [Formula], ranking: [Text]) -> Duration {
  system = "{equations} ranked {ranking}"
  start = Clock.monotonic()
  var basis = Basis(equations, 0, TermOrder.lex(ranking))
  while not basis.is_complete() {
    // Short stretches let a slow system fail, where one long one would hang.
    basis = basis.continued(10)
    if Clock.monotonic() - start > 10s { fail TooSlow { system } }
  }

  elapsed = Clock.monotonic() - start
  if not implies(basis, equations) or not implies(Basis(equations, 1_000_000), basis.divisors()) {
    fail WrongAnswer { system }
  }

  elapsed
}

fn main() {
  var rng = random.new(1), ranking = copy variables, slowest = 0s
  for _ in 0..300 {
    equations = [draw_equation(edit rng), draw_equation(edit rng), draw_equation(edit rng)]
    rng.shuffle(edit ranking)
    slowest = max(slowest, check(equations, ranking))
  }

  Log.line("the slowest took {slowest.ms()} ms")
}
