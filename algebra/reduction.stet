// Long division, a step at a time, so that a caller can record the steps or stop partway.

import ./monomial { DegreeOverflow }
import ./ring { Field }
import ./term_order { TermOrder }
import ./terms { Run, Sum, Term }
import ./variable { Variable }

// What's left of a dividend. No divisor applies to the settled terms, and they're all greater than
// the rest.
internal type Reduction<V: Variable, C: Field> { settled: Run<V, C>, rest: Sum<V, C> }

// Says that `factor` times the divisor at this index was subtracted.
internal data Step<V: Variable, C: Field> { divisor: Size, factor: Term<V, C> }

// The dividend, the divisors and every later call have to use the same order.
internal fn Reduction.of(take dividend: Run<V, C>, order: TermOrder<V>) -> Reduction<V, C> {
  var rest = Sum<V, C>.new()
  rest.add_run(Deque.of(dividend), order)
  Reduction { settled: [], rest }
}

// Cancels the greatest term that a divisor applies to, or returns none if there isn't one.
internal fn Reduction.step(edit self, divisors: [Run<V, C>], order: TermOrder<V>) -> Step<V, C>?
    fails DegreeOverflow {
  while @rest.pop_leading(order) is some(term) {
    if find_step(term, divisors) is some(step) {
      // The divisor's leading term cancels the one that was popped, so only its tail is subtracted.
      @rest.add_multiple(divisors[step.divisor][1..], step.factor.neg(), order)
      return step
    }

    @settled.push(term)
  }

  none
}

// Returns what's left, which is the remainder once `step` has returned none.
internal fn Reduction.into_run(take self, order: TermOrder<V>) -> Run<V, C> {
  Reduction { settled, rest } = take self
  settled + rest.into_run(order)
}

fn find_step<V: Variable, C: Field>(term: Term<V, C>, divisors: [Run<V, C>]) -> Step<V, C>? {
  for at, divisor in divisors {
    leading = divisor.first() else continue
    monomial = term.monomial.div(leading.monomial) else continue
    coefficient =
      term.coefficient.div(leading.coefficient) else panic("a field can divide by all but zero")
    return Step { divisor: at, factor: Term { coefficient, monomial } }
  }

  none
}
