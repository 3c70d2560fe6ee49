// Sparse polynomials over your own variables and coefficients, with substitution, selectable term
// orders and arithmetic modulo a set of equations.

pub module

import ./algebra/rational
import ./algebra/ring

pub trait Ring = ring.Ring
pub trait Field = ring.Field
pub type Rational = rational.Rational
