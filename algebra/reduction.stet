// Long division, a step at a time, so that a caller can record the steps or stop partway.

part proofs/reduction

import ./fraction { Fraction, whole }
import ./monomial { DegreeOverflow, Monomial, Point }
import ./ring { Field }
import ./term_order { TermOrder }
import ./terms {
  Run, Sum, Term, agree, agree_within, is_modeled, is_product_of_terms, is_run, top_of, total,
}
import ./variable { Variable, has_places }
import ./vectors { Vector }

// What's left of a dividend. No divisor was found for the settled terms, and they're all greater
// than the rest.
internal type Reduction<V: Variable, C: Field> { settled: Run<V, C>, rest: Sum<V, C> }

// Says that `factor` times the divisor at this index was subtracted.
internal data Step<V: Variable, C: Field> { divisor: Size, factor: Term<V, C> }

// The dividend, the divisors and every later call have to use the same order.
internal fn Reduction.of(take dividend: Run<V, C>, order: TermOrder<V>) -> Reduction<V, C> {
  spec weights = order.weights()
  proved require is_run(dividend, weights)
  claim agree(result.terms(), old dividend)
  claim result.is_sorted(weights) and result.top(weights) <= top_of(old dividend, weights)
  claim result.settled_terms().is_empty()

  var rest = Sum<V, C>.new()
  rest.add_run(Deque.of(dividend), order)
  Reduction { settled: [], rest }
}

// Cancels the greatest term that `choose` finds a divisor for, or returns none if there isn't one.
// The chosen divisor's leading monomial has to divide the term's.
internal fn Reduction.step(
  edit self,
  divisors: [Run<V, C>],
  order: TermOrder<V>,
  choose: pure fn(Monomial<V>) -> Size?,
) -> Step<V, C>? fails DegreeOverflow {
  spec weights = order.weights()
  proved require @is_sorted(weights), are_runs(divisors, weights)
  claim if succeeds {
    match result {
      some(step) => step.divisor < divisors.size
        and terms.is_sum_with_multiple(
          (old self).terms(),
          @terms(),
          step.factor,
          divisors[step.divisor],
        )
      none => agree(@terms(), (old self).terms())
    }
  }

  claim if succeeds { agree_given(divisors, @terms(), (old self).terms()) }

  claim if succeeds {
    @is_sorted(weights) and @top(weights) <= (old self).top(weights)
  }

  // A term is only settled if `choose` has no divisor for it, and none means that all are settled.
  claim if succeeds {
    every term in @settled_terms() {
      (old self).settled_terms().has(term) or choose(term.monomial) is none
    }
  }

  claim if succeeds and result is none { @is_finished() }

  // What's subtracted is a multiple of a chosen divisor, and no heavier than what was there.
  claim if succeeds and result is some(step) {
    step.divisor < divisors.size
      and (any monomial: Monomial<V> { choose(monomial) == step.divisor })
      and (not is_modeled<V, C>()
        or step.factor.weight(weights) + top_of(divisors[step.divisor], weights)
          <= (old self).top(weights))
  }

  loop {
    invariant agree(@terms(), (old self).terms())
    invariant @is_sorted(weights) and @top(weights) <= (old self).top(weights)
    invariant every term in @settled { (old @settled).has(term) or choose(term.monomial) is none }

    spec before = @rest.terms()
    term = @rest.pop_leading(order) else {
      proof agree_within(@settled, @rest.terms(), before, [])
      return none
    }

    spec others = @rest.terms()
    proof agree_within(@settled, [term] + others, before, [])
    if choose(term.monomial) is some(at) {
      step = Step { divisor: at, factor: quotient(term, divisors[at][0]) }

      proof vectors.weights_add(
        weights,
        step.factor.monomial.exponents(),
        divisors[at][0].monomial.exponents(),
      )

      // The divisor's leading term cancels the one that was popped, so only its tail is subtracted.
      opposite = step.factor.neg()
      @rest.add_multiple(divisors[step.divisor][1..], opposite, order)
      prove @is_sorted(weights) and @top(weights) <= (old self).top(weights) by {
        prove not is_modeled<V, C>() or @rest.top(weights) < term.weight(weights)
      }

      proof step_cancels(
        @settled,
        term,
        others,
        @rest.terms(),
        step.factor,
        opposite,
        divisors[step.divisor],
      )
      proof terms.multiple_of_zero(
        (old self).terms(),
        @terms(),
        step.factor,
        divisors[step.divisor],
      )
      return step
    }

    @settled.push(term)
  }
}

// Returns what's left, which is the remainder once `step` has returned none.
internal fn Reduction.into_run(take self, order: TermOrder<V>) -> Run<V, C> {
  spec weights = order.weights()
  proved require @is_sorted(weights)
  claim agree(result, (old self).terms())
  claim is_run(result, weights) and top_of(result, weights) <= (old self).top(weights)
  claim if (old self).is_finished() { identical(result, (old self).settled_terms()) }

  Reduction { settled, rest } = take self
  tail = rest.into_run(order)
  proof agree_within(settled, tail, (old @rest).terms(), [])
  settled + tail
}

// The usual choice for `step`, which leaves no term that any divisor applies to.
internal fn first_dividing<V: Variable, C: Field>(
  divisors: [Run<V, C>],
  monomial: Monomial<V>,
) -> Size? {
  claim if result is some(at) { at < divisors.size }
  claim if result is none { is_irreducible(monomial, divisors) }

  divisors.find_where(divisor => divisor.first() is some(lead) and lead.monomial.divides(monomial))
}

// No divisor's leading monomial divides this one.
pub spec fn is_irreducible<V: Variable, C: Field>(
  monomial: Monomial<V>,
  divisors: [Run<V, C>],
) -> Bool {
  not has_places<V>() or every divisor in divisors {
    divisor.is_empty() or not divisor[0].monomial.exponents().divides(monomial.exponents())
  }
}

fn quotient<V: Variable, C: Field>(term: Term<V, C>, lead: Term<V, C>) -> Term<V, C> {
  claim is_product_of_terms(term, result, lead)
  claim if has_places<V>() {
    result.monomial.exponents().times(lead.monomial.exponents()) == term.monomial.exponents()
  }

  monomial = term.monomial.div(lead.monomial) else panic("a chosen divisor applies to the term")
  coefficient =
    term.coefficient.div(lead.coefficient) else panic("a field can divide by all but zero")
  Term { coefficient, monomial }
}
