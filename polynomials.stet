// Sparse polynomials over your own variables and coefficients, with substitution, selectable term
// orders and arithmetic modulo a set of equations.

pub module
