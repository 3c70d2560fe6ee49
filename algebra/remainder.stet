// Simplifies a formula with the divisors that a completion has found so far. No budget covers this.

part proofs/remainder

import ./completion { Completion }
import ./monomial { DegreeOverflow, Point }
import ./polynomial { Polynomial }
import ./probes { are_congruent }
import ./reduction { Reduction, Step, agree_given, first_dividing, is_irreducible }
import ./ring { Field }
import ./term_forms { form_of, forms_of }
import ./term_order
import ./terms { Term, agree, is_modeled }
import ./variable { Variable }

internal fn remainder_of<V: Variable, C: Field>(
  formula: Polynomial<V, C>,
  found: Completion<V, C>,
) -> Polynomial<V, C> fails DegreeOverflow {
  proved require found.is_sound()
  claim if succeeds {
    every point: Point<V> {
      if found.holds_at(point) { result.at(point) == formula.at(point) }
    }
  }

  claim if succeeds {
    is_simplified_by(found, result) and have_congruent_terms(found, formula.terms, result.terms)
  }

  order = found.order
  divisors = found.divisors
  var reduction = Reduction.of(formula.terms_in(order), order)
  proof if is_modeled<V, C>() {
    agreeing_is_congruent(found, formula.terms, reduction.terms())
  }

  loop {
    invariant reduction.is_sorted(order.weights())
    invariant agree_given(divisors, reduction.terms(), formula.terms)
    invariant every term in reduction.settled_terms() { is_irreducible(term.monomial, divisors) }
    invariant have_congruent_terms(found, formula.terms, reduction.terms())

    spec before = reduction.terms()
    step = reduction.step(divisors, order, monomial => first_dividing(divisors, monomial))
    proof if is_modeled<V, C>() { step_is_congruent(found, before, reduction.terms(), step) }
    if step is none { break }
  }

  spec left = reduction.terms()
  settled = reduction.into_run(order)
  remainder = Polynomial.of(settled)
  proof if is_modeled<V, C>() {
    agreeing_is_congruent(found, left, remainder.terms)
    term_forms.monomials_carry_over(remainder.terms, term_order.default_weights<V>(), settled)
  }

  remainder
}
