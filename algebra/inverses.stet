// How completion learns that a formula f isn't zero: it gets a new variable t for f's inverse, and
// the equation t*f - 1. A formula in the caller's variables is then a combination of the equations
// exactly if, times some product of such formulas, it's a combination of the caller's own.
//
// The inverses are eliminated, which means that a term with one is greater than any term without.
// So dividing never brings one into a formula, and the divisors of a complete basis that have none
// are the reduced basis that's wanted.
//
// Divisors with different inverses are never paired, so no polynomial has more than one. Those
// pairs would find how the inverses relate, which takes most of the work if listed formulas share
// variables. They aren't needed: the divisors with one inverse or none still become a Gröbner
// basis, so its formula can be canceled. That holds for each formula, and so for any product of
// them.

import ./completion { Completion }
import ./monomial { DegreeOverflow, Monomial }
import ./polynomial { Polynomial }
import ./ring { Field, Ring }
import ./term_order { TermOrder }
import ./terms { Term }
import ./variable { Variable }

// The inverse of the listed formula at this index, or one of the caller's variables.
internal type Extended<V: Variable> = inverse(Size) | own(V)

pub Extended<V: Variable> is Variable {
  fn comes_before(self, other: Extended<V>) -> Bool {
    match (self, other) {
      (:inverse(a), :inverse(b)) => a < b
      (:inverse(_), :own(_)) => true
      (:own(_), :inverse(_)) => false
      (:own(a), :own(b)) => a.comes_before(b)
    }
  }
}

// The caller's equations come first, so a small budget gets as far with them as without a list.
internal fn start_completion<V: Variable, C: Field>(
  equations: [Polynomial<V, C>],
  nonzero: [Polynomial<V, C>],
  order: TermOrder<V>,
) -> Completion<Extended<V>, C> fails DegreeOverflow {
  eliminating = extended_order(order, nonzero.size)
  var runs = equations.map(equation => extended(equation).terms_in(eliminating))
  for at, formula in nonzero {
    product = extended(formula).mul(Polynomial.variable(Extended<V>.inverse(at)))
    runs.push(product.sub(Polynomial.from_int(1)).terms_in(eliminating))
  }

  Completion(runs, eliminating)
}

// Eliminates this many inverses, and agrees with the caller's order on terms that have none.
fn extended_order<V: Variable>(order: TermOrder<V>, count: Size) -> TermOrder<Extended<V>> {
  order.eliminating(Extended<V>.inverse(count), variable => Extended<V>.own(variable))
}

internal fn extended<V: Variable, C: Ring>(
  formula: Polynomial<V, C>,
) -> Polynomial<Extended<V>, C> {
  renamed(formula.terms, variable => some(Extended<V>.own(variable)))
    else panic("every variable has a new name")
}

// Returns the sum of the terms in the caller's variables, or none if one of them has an inverse.
internal fn restricted<V: Variable, C: Ring>(terms: [Term<Extended<V>, C>]) -> Polynomial<V, C>? {
  renamed(terms, variable => own_name(variable))
}

fn own_name<V: Variable>(variable: Extended<V>) -> V? {
  if variable is :own(name) { name } else { none }
}

// Returns none if a variable has no new name.
fn renamed<V: Variable, W: Variable, C: Ring>(
  terms: [Term<V, C>],
  name_of: pure fn(V) -> W?,
) -> Polynomial<W, C>? {
  var new_terms = List<Term<W, C>>()
  for term in terms {
    var product = Monomial<W>.one()
    for power in term.monomial.powers {
      product = product.mul(Monomial(try name_of(power.variable), power.exponent)) catch _ {
        panic("renaming keeps a term's degree")
      }
    }

    new_terms.push(Term { coefficient: term.coefficient, monomial: product })
  }

  Polynomial.of(new_terms)
}
