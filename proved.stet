// This file is only here for its proofs, and the package's users can't import it. Generic code is
// proved for the types that it's given, so this also fixes the types that README.md names.

import ./algebra/fraction { whole }
import ./algebra/monomial { Point }
import ./polynomials { Basis, Budget, Division, Polynomial, Rational, TermOrder, Verdict }

type Formula = Polynomial<Text, Rational>

spec fn is_solution(equations: [Formula], point: Point<Text>) -> Bool {
  every equation in equations { equation.at(point) == whole(0) }
}

// However much of the basis was completed, simplifying keeps a formula's value at every solution.
pub fn simplify(
  formula: Formula,
  equations: [Formula],
  order: TermOrder<Text>,
  budget: Budget,
) -> Formula {
  claim if succeeds {
    every point: Point<Text> {
      if is_solution(equations, point) { result.at(point) == formula.at(point) }
    }
  }

  basis = Basis(equations, budget, order)
  if basis.is_complete() { basis.reduce(formula) } else { basis.reduce_partly(formula) }
}

// However the budget was split, formulas that differ at some solution are never called the same.
pub fn compare(
  a: Formula,
  b: Formula,
  equations: [Formula],
  order: TermOrder<Text>,
  budgets: [Budget],
) -> Verdict {
  claim if succeeds and result is :same {
    every point: Point<Text> {
      if is_solution(equations, point) { a.at(point) == b.at(point) }
    }
  }

  var basis = Basis(equations, 0, order)
  for budget in budgets {
    invariant every point: Point<Text> {
      if is_solution(equations, point) { basis.holds_at(point) }
    }

    basis = basis.continued(budget)
  }

  basis.compare(a, b)
}

// These two have no claims of their own, and make the calls whose claims are wanted at these types.

pub fn divide(
  dividend: Formula,
  divisors: [Formula],
  order: TermOrder<Text>,
) -> Division<Text, Rational> {
  dividend.divide(divisors, order)
}

pub fn difference_of_squares(a: Formula, b: Formula) -> Formula { a.add(b).mul(a.sub(b)) }
