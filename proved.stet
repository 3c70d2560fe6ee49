// This file is only here for its proofs, and the package's users can't import it. Generic code is
// proved for the types that it's given, so this also fixes the types that README.md names.

import ./algebra/basis { are_same_lists, differ_by_combination, is_groebner_basis }
import ./algebra/fraction { Fraction, whole }
import ./algebra/groups { is_partition }
import ./algebra/monomial { Point, value_at }
import ./algebra/polynomial { sum_of_products }
import ./algebra/term_forms { are_same_terms }
import ./algebra/terms { is_modeled }
import ./algebra/variable
import ./polynomials {
  Basis, Budget, Consistency, Division, Exponent, Polynomial, Rational, Term, TermOrder, Verdict,
}

type Formula = Polynomial<Text, Rational>

spec fn is_solution(equations: [Formula], point: Point<Text>) -> Bool {
  every equation in equations { equation.at(point) == whole(0) }
}

spec fn has_no_zero(formulas: [Formula], point: Point<Text>) -> Bool {
  every formula in formulas { formula.at(point) != whole(0) }
}

// So the claims that begin with this condition hold at these types.
pub proof fn formulas_are_modeled() {
  claim is_modeled<Text, Rational>()

  variable.texts_have_places()
}

// Formulas that have the same value everywhere have the same terms, however they were built.
pub proof fn values_decide_terms(a: Formula, b: Formula) {
  require every point: Point<Text> { a.at(point) == b.at(point) }
  claim are_same_terms(a.terms, b.terms)

  formulas_are_modeled()
  polynomial.values_decide_terms(a, b)
}

// However much of the basis was completed, simplifying keeps a formula's value at every solution.
pub fn simplify(
  formula: Formula,
  equations: [Formula],
  order: TermOrder<Text>,
  budget: Budget,
) -> Formula {
  claim if succeeds {
    every point: Point<Text> {
      if is_solution(equations, point) { result.at(point) == formula.at(point) }
    }
  }

  found = Basis(equations, budget, order)
  if found.is_complete() { found.reduce(formula) } else { found.reduce_partly(formula) }
}

// The basis after each of the budgets in turn.
fn completed(
  equations: [Formula],
  order: TermOrder<Text>,
  budgets: [Budget],
  nonzero: List<Formula> = [],
) -> Basis<Text, Rational> {
  claim if succeeds { is_made_from(result, equations, order, nonzero) }

  var found = Basis(equations, 0, order, nonzero)
  for budget in budgets {
    // More work never changes what the basis is made from.
    invariant is_made_from(found, equations, order, nonzero)

    found = found.continued(budget)
  }

  found
}

spec fn is_made_from(
  found: Basis<Text, Rational>,
  equations: [Formula],
  order: TermOrder<Text>,
  nonzero: [Formula],
) -> Bool {
  identical(found.equations, equations)
    and identical(found.nonzero, nonzero)
    and (not nonzero.is_empty() or identical(found.order(), order))
    and every point: Point<Text> {
      if is_solution(equations, point) and has_no_zero(nonzero, point) { found.holds_at(point) }
    }
}

// However the budget was split, neither verdict is ever wrong.
pub fn compare(
  a: Formula,
  b: Formula,
  equations: [Formula],
  order: TermOrder<Text>,
  budgets: [Budget],
) -> Verdict {
  claim if succeeds and result is :same {
    every point: Point<Text> {
      if is_solution(equations, point) { a.at(point) == b.at(point) }
    }
  }

  claim if succeeds and result is :different { not differ_by_combination(a, b, equations) }

  proof formulas_are_modeled()
  completed(equations, order, budgets).compare(a, b)
}

// A basis says all that its equations do: none of them is ever called different from zero.
pub fn compare_with_zero(
  equations: [Formula],
  at: Size,
  order: TermOrder<Text>,
  budgets: [Budget],
) -> Verdict {
  require at < equations.size
  claim if succeeds { result is not :different }

  (zero, one) = (Formula.zero(), Formula.from_int(1))
  var factors = List.filled(equations.size, zero)
  factors[at] = one
  prove every point: Point<Text> {
    sum_of_products(factors, equations, point).plus(zero.at(point)) == equations[at].at(point)
  } by {
    one_factor_counts(factors, equations, at, point)
    zero_adds_nothing(sum_of_products(factors, equations, point), zero.at(point))
  }

  compare(equations[at], zero, equations, order, budgets)
}

proof fn zero_adds_nothing(a: Fraction, zero: Fraction) {
  require zero == whole(0)
  claim a.plus(zero) == a
}

proof fn one_factor_counts(factors: [Formula], equations: [Formula], at: Int, point: Point<Text>) {
  require factors.size == equations.size, at >= 0
  require every i in 0..factors.size {
    factors[i].at(point) == if i == at { whole(1) } else { whole(0) }
  }

  decreases factors.size
  claim sum_of_products(factors, equations, point) == (equations.get(at)?.at(point) else whole(0))

  last = factors.size - 1
  if last >= 0 {
    one_factor_counts(factors[..last], equations[..last], at, point)
    prove factors[last].at(point).times(equations[last].at(point))
      == if last == at { equations[last].at(point) } else { whole(0) }
  }
}

// Formulas that differ by a combination of the equations reduce identically.
pub fn reduce_both(
  a: Formula,
  b: Formula,
  equations: [Formula],
  order: TermOrder<Text>,
  budgets: [Budget],
) -> (Formula, Formula) {
  claim if succeeds and differ_by_combination(a, b, equations) {
    are_same_terms(result.0.terms, result.1.terms)
  }

  proof formulas_are_modeled()
  found = completed(equations, order, budgets)
  remainders = (found.reduce(a), found.reduce(b))
  proof if differ_by_combination(a, b, equations) {
    basis.remainders_are_standard(found, (a, b), remainders)
  }

  remainders
}

// Formulas that are called the same, even by a basis that was cut short, reduce identically once
// it's complete. That holds whether or not any fractions solve the equations.
pub fn compare_and_reduce(
  a: Formula,
  b: Formula,
  equations: [Formula],
  order: TermOrder<Text>,
  budgets: [Budget],
  last_budget: Budget,
) -> (Verdict, Formula, Formula) {
  claim if succeeds and result.0 is :same { are_same_terms(result.1.terms, result.2.terms) }

  proof formulas_are_modeled()
  early = completed(equations, order, budgets)
  verdict = early.compare(a, b)
  spec before = early
  found = early.continued(last_budget)
  remainders = (found.reduce(a), found.reduce(b))
  proof if verdict is :same {
    basis.congruence_is_shared((before, found), a, b)
    basis.remainders_are_standard(found, (a, b), remainders)
  }

  (verdict, remainders.0, remainders.1)
}

// A basis that says it's complete is a Gröbner basis for all of the equations.
pub fn complete_divisors(
  equations: [Formula],
  order: TermOrder<Text>,
  budgets: [Budget],
) -> List<Formula>? {
  claim if succeeds and result is some(divisors) { is_groebner_basis(divisors, equations, order) }

  proof formulas_are_modeled()
  found = completed(equations, order, budgets)
  if found.is_complete() { found.divisors() } else { none }
}

// A complete basis has the same divisors, however the budget was split.
pub fn complete_twice(
  equations: [Formula],
  order: TermOrder<Text>,
  first_budgets: [Budget],
  second_budgets: [Budget],
) -> (List<Formula>, List<Formula>)? {
  claim if succeeds and result is some(divisors) { are_same_lists(divisors.0, divisors.1) }

  proof formulas_are_modeled()
  bases = (completed(equations, order, first_budgets), completed(equations, order, second_budgets))
  if not bases.0.is_complete() or not bases.1.is_complete() { return none }
  divisors = (bases.0.divisors(), bases.1.divisors())
  proof basis.complete_bases_are_unique(bases, divisors)
  divisors
}

pub data Answers {
  simplified: Formula,
  verdict: Verdict,
  consistency: Consistency,
  divisors: List<Formula>,
}

// Knowing what isn't zero never gives a false answer, however the budget was split.
pub fn answers_given(
  a: Formula,
  b: Formula,
  equations: [Formula],
  nonzero: [Formula],
  order: TermOrder<Text>,
  budgets: [Budget],
) -> Answers {
  claim if succeeds {
    every point: Point<Text> {
      if is_solution(equations, point) and has_no_zero(nonzero, point) {
        result.simplified.at(point) == a.at(point)
          and (result.verdict is not :same or a.at(point) == b.at(point))
          and result.consistency is not :contradictory
          and is_solution(result.divisors, point)
      }
    }
  }

  found = completed(equations, order, budgets, nonzero)
  Answers {
    simplified: if found.is_complete() { found.reduce(a) } else { found.reduce_partly(a) },
    verdict: found.compare(a, b),
    consistency: found.consistency(),
    divisors: found.divisors(),
  }
}

// However the budget was split, each formula is in one group, and can stand in for the others
// there.
pub fn groups_given(
  formulas: [Formula],
  equations: [Formula],
  nonzero: [Formula],
  order: TermOrder<Text>,
  budgets: [Budget],
) -> List<List<Size>> {
  claim if succeeds { is_partition(result, formulas.size) }
  claim if succeeds {
    every point: Point<Text> {
      if is_solution(equations, point) and has_no_zero(nonzero, point) {
        every group in result {
          every at in group { formulas[at].at(point) == formulas[group[0]].at(point) }
        }
      }
    }
  }

  completed(equations, order, budgets, nonzero).groups(formulas)
}

pub data NoValue {}

// Evaluating gives the formula's value wherever the variables have the values that were looked up.
pub fn evaluate(formula: Formula, values: Map<Text, Rational>) -> Rational {
  claim if succeeds {
    every point: Point<Text> {
      if every name, value in values { value_at(name, point) == value.number() } {
        result.number() == formula.at(point)
      }
    }
  }

  formula.evaluate(name => values.get(name) else fail NoValue {})
}

// The rest have no claims of their own, and make the calls whose claims are wanted at these types.

pub fn divide(
  dividend: Formula,
  divisors: [Formula],
  order: TermOrder<Text>,
) -> Division<Text, Rational> {
  dividend.divide(divisors, order)
}

pub fn difference_of_squares(a: Formula, b: Formula) -> Formula { a.add(b).mul(a.sub(b)) }

pub fn build(name: Text, value: Rational, n: Int, exponent: Exponent) -> Formula {
  Formula.sum([
    Formula.variable(name),
    Formula.constant(value),
    Formula.from_int(n),
    Formula.zero(),
  ]).pow(exponent)
}

pub fn calculate(
  modulo: Basis<Text, Rational>,
  a: Formula,
  b: Formula,
  exponent: Exponent,
) -> Formula {
  modulo.pow(modulo.mul(modulo.add(a, b), modulo.sub(a, b)), exponent)
}

pub fn substitute(formula: Formula, replacements: Map<Text, Formula>) -> Formula {
  formula.substitute(replacements)
}

pub fn differentiate(formula: Formula, name: Text) -> Formula { formula.derivative(name) }

pub fn lead(formula: Formula, order: TermOrder<Text>) -> Term<Text, Rational>? {
  formula.leading_term(order)
}
