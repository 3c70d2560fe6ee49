// Long division, a step at a time, so that a caller can record the steps or stop partway.

part proofs/reduction

import ./fraction { Fraction, whole }
import ./monomial { DegreeOverflow, Monomial, Point }
import ./ring { Field }
import ./term_order { TermOrder }
import ./terms { Run, Sum, Term, agree, agree_within, is_product_of_terms, total }
import ./variable { Variable }

// What's left of a dividend. No divisor was found for the settled terms, and they're all greater
// than the rest.
internal type Reduction<V: Variable, C: Field> { settled: Run<V, C>, rest: Sum<V, C> }

// Says that `factor` times the divisor at this index was subtracted.
internal data Step<V: Variable, C: Field> { divisor: Size, factor: Term<V, C> }

// The dividend, the divisors and every later call have to use the same order.
internal fn Reduction.of(take dividend: Run<V, C>, order: TermOrder<V>) -> Reduction<V, C> {
  claim agree(result.terms(), old dividend)

  var rest = Sum<V, C>.new()
  rest.add_run(Deque.of(dividend), order)
  Reduction { settled: [], rest }
}

// Cancels the greatest term that `choose` finds a divisor for, or returns none if there isn't one.
// The chosen divisor's leading monomial has to divide the term's.
internal fn Reduction.step(
  edit self,
  divisors: [Run<V, C>],
  order: TermOrder<V>,
  choose: pure fn(Monomial<V>) -> Size?,
) -> Step<V, C>? fails DegreeOverflow {
  claim if succeeds {
    match result {
      some(step) => step.divisor < divisors.size
        and terms.is_sum_with_multiple(
          (old self).terms(),
          @terms(),
          step.factor,
          divisors[step.divisor],
        )
      none => agree(@terms(), (old self).terms())
    }
  }

  claim if succeeds { agree_given(divisors, @terms(), (old self).terms()) }

  loop {
    invariant agree(@terms(), (old self).terms())

    spec before = @rest.terms()
    term = @rest.pop_leading(order) else {
      proof agree_within(@settled, @rest.terms(), before, [])
      return none
    }

    spec others = @rest.terms()
    proof agree_within(@settled, [term] + others, before, [])
    if choose(term.monomial) is some(at) {
      step = Step { divisor: at, factor: quotient(term, divisors[at][0]) }

      // The divisor's leading term cancels the one that was popped, so only its tail is subtracted.
      opposite = step.factor.neg()
      @rest.add_multiple(divisors[step.divisor][1..], opposite, order)
      proof step_cancels(
        @settled,
        term,
        others,
        @rest.terms(),
        step.factor,
        opposite,
        divisors[step.divisor],
      )
      proof terms.multiple_of_zero(
        (old self).terms(),
        @terms(),
        step.factor,
        divisors[step.divisor],
      )
      return step
    }

    @settled.push(term)
  }
}

// Returns what's left, which is the remainder once `step` has returned none.
internal fn Reduction.into_run(take self, order: TermOrder<V>) -> Run<V, C> {
  claim agree(result, (old self).terms())

  Reduction { settled, rest } = take self
  tail = rest.into_run(order)
  proof agree_within(settled, tail, (old @rest).terms(), [])
  settled + tail
}

// The usual choice for `step`, which leaves no term that any divisor applies to.
internal fn first_dividing<V: Variable, C: Field>(
  divisors: [Run<V, C>],
  monomial: Monomial<V>,
) -> Size? {
  divisors.find_where(divisor => divisor.first() is some(lead) and lead.monomial.divides(monomial))
}

fn quotient<V: Variable, C: Field>(term: Term<V, C>, lead: Term<V, C>) -> Term<V, C> {
  claim is_product_of_terms(term, result, lead)

  monomial = term.monomial.div(lead.monomial) else panic("a chosen divisor applies to the term")
  coefficient =
    term.coefficient.div(lead.coefficient) else panic("a field can divide by all but zero")
  Term { coefficient, monomial }
}
