// Polynomials, and their arithmetic.

import ./monomial { DegreeOverflow, Exponent, Monomial }
import ./ring { Ring }
import ./term_order { TermOrder }
import ./terms { Sum, Term, collect, merge }
import ./variable { Variable }

// A sum of terms, with variables of type V and coefficients of type C. The terms are a run in the
// default order, so equal polynomials have equal fields.
pub type Polynomial<V: Variable, C: Ring> { pub readonly terms: List<Term<V, C>> }

Polynomial is Equal

fn default_order<V: Variable>() -> TermOrder<V> { TermOrder.graded_reverse_lex() }

// Returns the sum of the terms, which may be in any order, be alike or be zero.
pub fn Polynomial.of(terms: [Term<V, C>]) -> Polynomial<V, C> {
  Polynomial { terms: collect(terms, default_order()) }
}

pub fn Polynomial.zero() -> Polynomial<V, C> { Polynomial { terms: [] } }

pub fn Polynomial.constant(take value: C) -> Polynomial<V, C> {
  Polynomial.of([Term { coefficient: value, monomial: Monomial<V>.one() }])
}

// Returns a whole number as a constant.
pub fn Polynomial.from_int(n: Int) -> Polynomial<V, C> { Polynomial.constant(ring.from_int<C>(n)) }

pub fn Polynomial.variable(take variable: V) -> Polynomial<V, C> {
  Polynomial.of([Term { coefficient: C.one(), monomial: Monomial(variable) }])
}

pub fn Polynomial.is_zero(self) -> Bool { @terms.is_empty() }

pub fn Polynomial.add(self, other: Polynomial<V, C>) -> Polynomial<V, C> {
  Polynomial { terms: merge(Deque.of(@terms), Deque.of(other.terms), default_order()).into_list() }
}

pub fn Polynomial.neg(self) -> Polynomial<V, C> {
  Polynomial { terms: @terms.map(term => term.neg()) }
}

pub fn Polynomial.sub(self, other: Polynomial<V, C>) -> Polynomial<V, C> { @add(other.neg()) }

pub fn Polynomial.mul(self, other: Polynomial<V, C>) -> Polynomial<V, C> fails DegreeOverflow {
  // A few long runs are quicker to merge than many short ones.
  if other.terms.size > @terms.size { return other.mul(self) }
  order = default_order<V>()
  var product = Sum<V, C>.new()
  for factor in other.terms { product.add_multiple(@terms, factor, order) }
  Polynomial { terms: product.into_run(order) }
}

// Any polynomial to the power 0 is 1, even zero.
pub fn Polynomial.pow(self, exponent: Exponent) -> Polynomial<V, C> fails DegreeOverflow {
  ring.power(Polynomial<V, C>.from_int(1), self, exponent, (a, b) => a.mul(b))
}
