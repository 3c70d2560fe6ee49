// Sparse polynomials over your own variables and coefficients, with substitution, selectable term
// orders and arithmetic modulo a set of equations.

pub module

import ./algebra/basis
import ./algebra/completion
import ./algebra/fraction
import ./algebra/monomial
import ./algebra/polynomial
import ./algebra/rational
import ./algebra/ring
import ./algebra/term_order
import ./algebra/terms
import ./algebra/variable

pub trait Ring = ring.Ring
pub trait Field = ring.Field
pub type Rational = rational.Rational

pub trait Variable = variable.Variable
pub type Exponent = monomial.Exponent
pub type Power<V: Variable> = monomial.Power<V>
pub type Monomial<V: Variable> = monomial.Monomial<V>
pub type DegreeOverflow = monomial.DegreeOverflow
pub type TermOrder<V: Variable> = term_order.TermOrder<V>

pub type Term<V: Variable, C: Ring> = terms.Term<V, C>
pub type Polynomial<V: Variable, C: Ring> = polynomial.Polynomial<V, C>
pub type Division<V: Variable, C: Ring> = polynomial.Division<V, C>

pub type Budget = completion.Budget
pub type Basis<V: Variable, C: Field> = basis.Basis<V, C>
pub type Verdict = basis.Verdict
pub type Consistency = basis.Consistency
pub type CutShort = basis.CutShort

// Only claims use this.
pub type Fraction = fraction.Fraction
