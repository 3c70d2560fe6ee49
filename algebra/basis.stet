// Gröbner bases, and arithmetic modulo a set of equations.

import ./completion { Completion }
import ./monomial { DegreeOverflow }
import ./polynomial { Polynomial }
import ./ring { Field }
import ./term_order { TermOrder }
import ./variable { Variable }

// A number of steps of division. A step cancels one term, or finds that there's none left to
// cancel.
pub type Budget = Int where it >= 0

// A set of equations, completed into a Gröbner basis as far as the budget allowed.
pub type Basis<V: Variable, C: Field> { completion: Completion<V, C> }

// Completes the equations, each of which says that its polynomial is zero. That can take very long
// even for a few small ones, so it stops when the budget is spent.
pub fn Basis.new(
  equations: [Polynomial<V, C>],
  budget: Budget,
  order: TermOrder<V> = TermOrder.graded_reverse_lex(),
) -> Basis<V, C> fails DegreeOverflow {
  runs = equations.map(equation => equation.terms_in(order))
  Basis { completion: Completion(runs, order) }.continued(budget)
}

// Returns the basis after more work, which starts where the last budget ran out.
pub fn Basis.continued(take self, budget: Budget) -> Basis<V, C> fails DegreeOverflow {
  var completion = take @completion
  completion.advance(budget)
  Basis { completion }
}

// Returns false if the budget cut the basis short.
pub fn Basis.is_complete(self) -> Bool { @completion.is_done() }

// Returns the divisors that have been found, with the least leading term first. Once complete,
// they're the reduced Gröbner basis, which is the same for all equivalent equations in one order.
pub fn Basis.divisors(self) -> List<Polynomial<V, C>> {
  @completion.divisors.map(divisor => Polynomial.of(divisor))
}
