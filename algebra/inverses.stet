// How completion learns that a formula f isn't zero: it gets a new variable t for f's inverse, and
// the equation t*f - 1. A formula in the caller's variables is then a combination of the equations
// exactly if, times some product of such formulas, it's a combination of the caller's own.
//
// The inverses are eliminated, which means that a term with one is greater than any term without.
// So dividing never brings one into a formula, and the divisors of a complete basis that have none
// are the reduced basis that's wanted.
//
// Divisors with different inverses are never paired, so no polynomial has more than one. Those
// pairs would find how the inverses relate, which takes most of the work if listed formulas share
// variables. They aren't needed: the divisors with one inverse or none still become a Gröbner
// basis, so its formula can be canceled. That holds for each formula, and so for any product of
// them.

part proofs/inverses

import ./completion { Completion }
import ./fraction { whole }
import ./monomial { DegreeOverflow, Monomial, Point, product_at, value_at }
import ./polynomial { Polynomial }
import ./reduction
import ./ring { Field, Ring }
import ./term_order { TermOrder }
import ./terms { Term, total }
import ./variable { Variable }

// The inverse of the listed formula at this index, or one of the caller's variables.
internal type Extended<V: Variable> = inverse(Size) | own(V)

pub Extended<V: Variable> is Variable {
  fn comes_before(self, other: Extended<V>) -> Bool {
    match (self, other) {
      (:inverse(a), :inverse(b)) => a < b
      (:inverse(_), :own(_)) => true
      (:own(_), :inverse(_)) => false
      (:own(a), :own(b)) => a.comes_before(b)
    }
  }
}

// The caller's equations come first, so a small budget gets as far with them as without a list.
internal fn start_completion<V: Variable, C: Field>(
  equations: [Polynomial<V, C>],
  nonzero: [Polynomial<V, C>],
  order: TermOrder<V>,
) -> Completion<Extended<V>, C> fails DegreeOverflow {
  claim if succeeds and C.stands_for_numbers() {
    every point: Point<V> {
      if is_solution(equations, nonzero, point) { result.holds_at(extended_point(point, nonzero)) }
    }
  }

  eliminating = extended_order(order, nonzero.size)
  var runs = equations.map(equation => extended(equation).terms_in(eliminating))
  for at, formula in nonzero {
    invariant every point: Point<V> {
      if C.stands_for_numbers() and is_solution(equations, nonzero, point) {
        reduction.all_vanish(runs, extended_point(point, nonzero))
      }
    }

    runs.push(inverse_equation(formula, at).terms_in(eliminating))
  }

  Completion(runs, eliminating)
}

// Says that the inverse at this index, times the formula, is 1.
fn inverse_equation<V: Variable, C: Ring>(
  formula: Polynomial<V, C>,
  at: Size,
) -> Polynomial<Extended<V>, C> fails DegreeOverflow {
  claim if succeeds and C.stands_for_numbers() {
    every point: Point<V> {
      every wider: Point<Extended<V>> {
        if extends(wider, point)
            and formula.at(point).times(value_at(Extended<V>.inverse(at), wider)) == whole(1) {
          result.at(wider) == whole(0)
        }
      }
    }
  }

  proof fraction.opposites_cancel(whole(1))
  extended(formula).mul(Polynomial.variable(Extended<V>.inverse(at))).sub(Polynomial.from_int(1))
}

// Eliminates this many inverses, and agrees with the caller's order on terms that have none.
fn extended_order<V: Variable>(order: TermOrder<V>, count: Size) -> TermOrder<Extended<V>> {
  order.eliminating(Extended<V>.inverse(count), variable => Extended<V>.own(variable))
}

internal fn extended<V: Variable, C: Ring>(
  formula: Polynomial<V, C>,
) -> Polynomial<Extended<V>, C> {
  claim every point: Point<V> {
    every wider: Point<Extended<V>> {
      if extends(wider, point) { result.at(wider) == formula.at(point) }
    }
  }

  renamed(formula.terms, variable => some(Extended<V>.own(variable)))
    else panic("every variable has a new name")
}

// Returns the sum of the terms in the caller's variables, or none if one of them has an inverse.
internal fn restricted<V: Variable, C: Ring>(terms: [Term<Extended<V>, C>]) -> Polynomial<V, C>? {
  claim if result is some(formula) {
    every point: Point<V> {
      every wider: Point<Extended<V>> {
        if extends(wider, point) { formula.at(point) == total(terms, wider) }
      }
    }
  }

  renamed(terms, variable => own_name(variable))
}

fn own_name<V: Variable>(variable: Extended<V>) -> V? {
  if variable is :own(name) { name } else { none }
}

// Returns none if a variable has no new name.
fn renamed<V: Variable, W: Variable, C: Ring>(
  terms: [Term<V, C>],
  name_of: pure fn(V) -> W?,
) -> Polynomial<W, C>? {
  claim if result is some(formula) {
    every from: Point<V> {
      every to: Point<W> {
        if keeps_values(name_of, from, to) { formula.at(to) == total(terms, from) }
      }
    }
  }

  var new_terms = List<Term<W, C>>()
  for i, term in terms {
    invariant every from: Point<V> {
      every to: Point<W> {
        if keeps_values(name_of, from, to) { total(new_terms, to) == total(terms[..i], from) }
      }
    }

    var product = Monomial<W>.one()
    for j, power in term.monomial.powers {
      invariant every from: Point<V> {
        every to: Point<W> {
          if keeps_values(name_of, from, to) {
            product.at(to) == product_at(term.monomial.powers[..j], from)
          }
        }
      }

      product = product.mul(Monomial(try name_of(power.variable), power.exponent)) catch _ {
        panic("renaming keeps a term's degree")
      }
    }

    new_terms.push(Term { coefficient: term.coefficient, monomial: product })
  }

  Polynomial.of(new_terms)
}
