// Long division, a step at a time, so that a caller can record the steps or stop partway.

part proofs/reduction

import ./fraction { Fraction, whole }
import ./monomial { DegreeOverflow, Point }
import ./ring { Field }
import ./term_order { TermOrder }
import ./terms { Run, Sum, Term, agree, agree_within, is_product_of_terms, total }
import ./variable { Variable }

// What's left of a dividend. No divisor applies to the settled terms, and they're all greater than
// the rest.
internal type Reduction<V: Variable, C: Field> { settled: Run<V, C>, rest: Sum<V, C> }

// Says that `factor` times the divisor at this index was subtracted.
internal data Step<V: Variable, C: Field> { divisor: Size, factor: Term<V, C> }

// The dividend, the divisors and every later call have to use the same order.
internal fn Reduction.of(take dividend: Run<V, C>, order: TermOrder<V>) -> Reduction<V, C> {
  claim agree(result.terms(), old dividend)

  var rest = Sum<V, C>.new()
  rest.add_run(Deque.of(dividend), order)
  Reduction { settled: [], rest }
}

// Cancels the greatest term that a divisor applies to, or returns none if there isn't one.
internal fn Reduction.step(edit self, divisors: [Run<V, C>], order: TermOrder<V>) -> Step<V, C>?
    fails DegreeOverflow {
  claim if succeeds {
    match result {
      some(step) => step.divisor < divisors.size
        and terms.is_sum_with_multiple(
          (old self).terms(),
          @terms(),
          step.factor,
          divisors[step.divisor],
        )
      none => agree(@terms(), (old self).terms())
    }
  }

  claim if succeeds { agree_given(divisors, @terms(), (old self).terms()) }

  loop {
    invariant agree(@terms(), (old self).terms())

    spec before = @rest.terms()
    term = @rest.pop_leading(order) else {
      proof agree_within(@settled, @rest.terms(), before, [])
      return none
    }

    spec others = @rest.terms()
    proof agree_within(@settled, [term] + others, before, [])
    if find_step(term, divisors) is some(step) {
      // The divisor's leading term cancels the one that was popped, so only its tail is subtracted.
      opposite = step.factor.neg()
      @rest.add_multiple(divisors[step.divisor][1..], opposite, order)
      proof step_cancels(
        @settled,
        term,
        others,
        @rest.terms(),
        step.factor,
        opposite,
        divisors[step.divisor],
      )
      proof terms.multiple_of_zero(
        (old self).terms(),
        @terms(),
        step.factor,
        divisors[step.divisor],
      )
      return step
    }

    @settled.push(term)
  }
}

// Returns what's left, which is the remainder once `step` has returned none.
internal fn Reduction.into_run(take self, order: TermOrder<V>) -> Run<V, C> {
  claim agree(result, (old self).terms())

  Reduction { settled, rest } = take self
  tail = rest.into_run(order)
  proof agree_within(settled, tail, (old @rest).terms(), [])
  settled + tail
}

fn find_step<V: Variable, C: Field>(term: Term<V, C>, divisors: [Run<V, C>]) -> Step<V, C>? {
  claim if result is some(step) {
    divisors.get(step.divisor) is some(divisor)
      and divisor.size > 0
      and is_product_of_terms(term, step.factor, divisor[0])
  }

  for at, divisor in divisors {
    leading = divisor.first() else continue
    monomial = term.monomial.div(leading.monomial) else continue
    coefficient =
      term.coefficient.div(leading.coefficient) else panic("a field can divide by all but zero")
    return Step { divisor: at, factor: Term { coefficient, monomial } }
  }

  none
}
