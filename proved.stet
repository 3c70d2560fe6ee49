// This file is only here for its proofs, and the package's users can't import it. Generic code is
// proved for the types that it's given, so this also fixes the types that README.md names.

import ./algebra/fraction { whole }
import ./algebra/models { are_same_terms }
import ./algebra/monomial { Point, value_at }
import ./algebra/polynomial
import ./algebra/terms { is_modeled }
import ./algebra/variable
import ./polynomials { Basis, Budget, Division, Exponent, Polynomial, Rational, TermOrder, Verdict }

type Formula = Polynomial<Text, Rational>

spec fn is_solution(equations: [Formula], point: Point<Text>) -> Bool {
  every equation in equations { equation.at(point) == whole(0) }
}

// So the claims that begin with this condition hold at these types.
pub proof fn formulas_are_modeled() {
  claim is_modeled<Text, Rational>()

  variable.texts_have_places()
}

// Formulas that have the same value everywhere have the same terms, however they were built.
pub proof fn values_decide_terms(a: Formula, b: Formula) {
  require every point: Point<Text> { a.at(point) == b.at(point) }
  claim are_same_terms(a.terms, b.terms)

  formulas_are_modeled()
  polynomial.values_decide_terms(a, b)
}

// However much of the basis was completed, simplifying keeps a formula's value at every solution.
pub fn simplify(
  formula: Formula,
  equations: [Formula],
  order: TermOrder<Text>,
  budget: Budget,
) -> Formula {
  claim if succeeds {
    every point: Point<Text> {
      if is_solution(equations, point) { result.at(point) == formula.at(point) }
    }
  }

  basis = Basis(equations, budget, order)
  if basis.is_complete() { basis.reduce(formula) } else { basis.reduce_partly(formula) }
}

// However the budget was split, formulas that differ at some solution are never called the same.
pub fn compare(
  a: Formula,
  b: Formula,
  equations: [Formula],
  order: TermOrder<Text>,
  budgets: [Budget],
) -> Verdict {
  claim if succeeds and result is :same {
    every point: Point<Text> {
      if is_solution(equations, point) { a.at(point) == b.at(point) }
    }
  }

  var basis = Basis(equations, 0, order)
  for budget in budgets {
    invariant every point: Point<Text> {
      if is_solution(equations, point) { basis.holds_at(point) }
    }

    basis = basis.continued(budget)
  }

  basis.compare(a, b)
}

pub data NoValue {}

// Evaluating gives the formula's value wherever the variables have the values that were looked up.
pub fn evaluate(formula: Formula, values: Map<Text, Rational>) -> Rational {
  claim if succeeds {
    every point: Point<Text> {
      if every name, value in values { value_at(name, point) == value.number() } {
        result.number() == formula.at(point)
      }
    }
  }

  formula.evaluate(name => values.get(name) else fail NoValue {})
}

// The rest have no claims of their own, and make the calls whose claims are wanted at these types.

pub fn divide(
  dividend: Formula,
  divisors: [Formula],
  order: TermOrder<Text>,
) -> Division<Text, Rational> {
  dividend.divide(divisors, order)
}

pub fn difference_of_squares(a: Formula, b: Formula) -> Formula { a.add(b).mul(a.sub(b)) }

pub fn build(name: Text, value: Rational, n: Int, exponent: Exponent) -> Formula {
  Formula.sum([
    Formula.variable(name),
    Formula.constant(value),
    Formula.from_int(n),
    Formula.zero(),
  ]).pow(exponent)
}

pub fn calculate(
  basis: Basis<Text, Rational>,
  a: Formula,
  b: Formula,
  exponent: Exponent,
) -> Formula {
  basis.pow(basis.mul(basis.add(a, b), basis.sub(a, b)), exponent)
}

pub fn substitute(formula: Formula, replacements: Map<Text, Formula>) -> Formula {
  formula.substitute(replacements)
}

pub fn differentiate(formula: Formula, name: Text) -> Formula { formula.derivative(name) }
