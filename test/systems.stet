// Small systems in x, y and z, for the scripts that time their completion.
import polynomials { Basis, Polynomial, Rational, TermOrder }
import random
import tasks

pub type Formula = Polynomial<Text, Rational>

pub const variables: List<Text> = ["x", "y", "z"]
pub const plenty = 1_000_000_000

// A term's coefficient, and its exponents of x, y and z.
pub type Row = [Int; 4]

pub fn equation_of(rows: [Row]) -> Formula {
  Formula.sum(rows.map(row => {
    var term = Formula.from_int(row[0])
    for at, variable in variables { term = term.mul(Formula.variable(variable).pow(row[at + 1])) }
    term
  }))
}

// Draws four different terms of up to this degree, with one-digit coefficients.
pub fn draw_terms(edit rng: random.Rng, degree: Size) -> Formula {
  var sum = Formula.zero()
  while sum.terms.size < 4 {
    row = [rng.below(19) - 9, rng.below(degree + 1), rng.below(degree + 1), rng.below(degree + 1)]
    longer = sum.add(equation_of([row]))
    if row[1..].sum() <= degree and longer.terms.size > sum.terms.size { sum = longer }
  }

  sum
}

pub data TooSlow { system: Text }
pub data WrongAnswer { system: Text }

// Gives the call 10 s of the processor's time.
pub fn promptly(
  equations: [Formula],
  budget: Size,
  order: TermOrder<Text>,
  nonzero: List<Formula> = [],
) -> Basis<Text, Rational> {
  tasks.isolated(
    limits: tasks.Limits { cpu: :total(10s) },
    () => Basis(equations, budget, order, nonzero),
  ) catch tasks.StopReport(_) {
    fail TooSlow { system: "{equations} with {nonzero} listed" }
  }
}
