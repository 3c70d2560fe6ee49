// What the scripts share: small formulas in x, y and z, time limits, and how they fail.
import polynomials { Basis, Polynomial, Rational, TermOrder }
import random
import tasks

pub type Formula = Polynomial<Text, Rational>

pub const variables: List<Text> = ["x", "y", "z"]
pub const plenty = 100_000_000

// A term's coefficient, and its exponents of x, y and z.
pub type Row = [Int; 4]

pub fn equation_of(rows: [Row]) -> Formula {
  Formula.sum(rows.map(row => {
    var term = Formula.from_int(row[0])
    for at, variable in variables { term = term.mul(Formula.variable(variable).pow(row[at + 1])) }
    term
  }))
}

// Draws four different terms of up to this degree, with one-digit coefficients.
pub fn draw_terms(edit rng: random.Rng, degree: Size) -> Formula {
  var sum = Formula.zero()
  while sum.terms.size < 4 {
    row = [rng.below(19) - 9, rng.below(degree + 1), rng.below(degree + 1), rng.below(degree + 1)]
    longer = sum.add(equation_of([row]))
    if row[1..].sum() <= degree and longer.terms.size > sum.terms.size { sum = longer }
  }

  sum
}

pub data TooSlow { problem: Text, limit: Duration }
pub data WrongAnswer { problem: Text }

// Checks an answer, and logs how long it took.
pub fn run<E>(problem: Str, is_right: fn() -> Bool fails E) {
  start = Clock.monotonic()
  if not is_right() { fail WrongAnswer { problem } }
  Log.line("{problem}: {(Clock.monotonic() - start).ms()} ms")
}

// Fails if more than this much time has passed on the clock.
pub fn check_time(start: MonotonicTime, limit: Duration, problem: Str) {
  if Clock.monotonic() - start > limit { fail TooSlow { problem, limit } }
}

// Stops the call once it has had this much of the processor's time.
pub fn within<R: Copy + Owned, E: Copy>(
  limit: Duration,
  problem: Str,
  call: concurrent fn() -> R fails E,
) -> R {
  tasks.isolated(limits: tasks.Limits { cpu: :total(limit) }, call) catch tasks.StopReport(_) {
    fail TooSlow { problem, limit }
  }
}

pub fn promptly(
  equations: [Formula],
  budget: Size,
  order: TermOrder<Text>,
  nonzero: List<Formula> = [],
) -> Basis<Text, Rational> {
  within(10s, "{equations} with {nonzero} listed", () => Basis(equations, budget, order, nonzero))
}

// Each script's main has to call this. `stet prove` proves the package again for every script, at
// the types that the script uses. If it never called `divide` and `divisors`, their lemmas would be
// tried for any variable type, and `weights_differ` can't be proved for one that may panic.
// A helper in the package that a program never calls can cause that too, unless it has a claim.
pub fn fix_types_for_prover() {
  _ = Formula.zero().divide(Basis(List<Formula>(), 0).divisors())
}
