// Why the steps of a division add up to the dividend.

part of reduction

internal spec fn Reduction.terms(self) -> [Term<V, C>] { @settled + @rest.terms() }

internal spec fn Reduction.settled_terms(self) -> [Term<V, C>] { @settled }

internal spec fn Reduction.is_finished(self) -> Bool { @rest.is_empty() }

internal spec fn Reduction.is_sorted(self, weights: Vector) -> Bool {
  is_run(@settled, weights)
    and @rest.has_runs(weights)
    and every term in @settled { term.weight(weights) > @rest.top(weights) }
}

// No term that's left weighs more than this.
internal spec fn Reduction.top(self, weights: Vector) -> Int {
  max(top_of(@settled, weights), @rest.top(weights))
}

internal spec fn are_runs<V: Variable, C: Field>(runs: [Run<V, C>], weights: Vector) -> Bool {
  every run in runs { is_run(run, weights) }
}

internal spec fn all_vanish<V: Variable, C: Field>(runs: [Run<V, C>], point: Point<V>) -> Bool {
  every run in runs { total(run, point) == whole(0) }
}

// Two lists of terms add up to the same wherever the divisors are all zero.
internal spec fn agree_given<V: Variable, C: Field>(
  divisors: [Run<V, C>],
  a: [Term<V, C>],
  b: [Term<V, C>],
) -> Bool {
  every point: Point<V> {
    if all_vanish(divisors, point) { total(a, point) == total(b, point) }
  }
}

// Dropping a term and subtracting a multiple of the divisor's tail subtracts that multiple of all
// of it.
proof fn step_cancels<V: Variable, C: Field>(
  settled: [Term<V, C>],
  term: Term<V, C>,
  others: [Term<V, C>],
  rest: [Term<V, C>],
  factor: Term<V, C>,
  opposite: Term<V, C>,
  divisor: [Term<V, C>],
) {
  require divisor.size > 0, is_product_of_terms(term, factor, divisor[0])
  require every point: Point<V> { opposite.at(point) == whole(-1).times(factor.at(point)) }
  require terms.is_sum_with_multiple(rest, others, opposite, divisor[1..])
  claim terms.is_sum_with_multiple(settled + [term] + others, settled + rest, factor, divisor)

  prove every point: Point<V> {
    total(settled + [term] + others, point)
      == total(settled + rest, point).plus(factor.at(point).times(total(divisor, point)))
  } by {
    terms.total_of_join(settled + [term], others, point)
    terms.total_of_join(settled, rest, point)
    terms.total_of_join([divisor[0]], divisor[1..], point)
    terms.total_of_one(divisor[0], point)
    fraction.products_interchange(
      factor.coefficient.number(),
      factor.monomial.at(point),
      divisor[0].coefficient.number(),
      divisor[0].monomial.at(point),
    )
    tail_returns(
      total(settled, point),
      total(others, point),
      factor.at(point),
      divisor[0].at(point),
      total(divisor[1..], point),
    )
  }
}

proof fn tail_returns(
  settled: Fraction,
  others: Fraction,
  factor: Fraction,
  lead: Fraction,
  tail: Fraction,
) {
  spec rest = others.plus(whole(-1).times(factor).times(tail))
  claim settled.plus(factor.times(lead)).plus(others)
    == settled.plus(rest).plus(factor.times(lead.plus(tail)))

  (added, subtracted) = (factor.times(tail), whole(-1).times(factor.times(tail)))
  fraction.products_regroup(whole(-1), factor, tail)
  fraction.products_distribute(factor, lead, tail)
  fraction.sums_interchange(settled, rest, factor.times(lead), added)
  fraction.sums_regroup(others, subtracted, added)
  fraction.sums_commute(subtracted, added)
  fraction.opposites_cancel(added)
}

// The sum of each quotient times its divisor.
internal spec fn combination<V: Variable, C: Field>(
  quotients: [List<Term<V, C>>],
  divisors: [Run<V, C>],
  point: Point<V>,
) -> Fraction {
  if quotients.is_empty() or divisors.is_empty() { return whole(0) }
  (i, j) = (quotients.size - 1, divisors.size - 1)
  combination(quotients[..i], divisors[..j], point)
    .plus(total(quotients[i], point).times(total(divisors[j], point)))
}

internal spec fn rebuilds<V: Variable, C: Field>(
  quotients: [List<Term<V, C>>],
  divisors: [Run<V, C>],
  rest: [Term<V, C>],
  dividend: [Term<V, C>],
) -> Bool {
  quotients.size == divisors.size and every point: Point<V> {
    combination(quotients, divisors, point).plus(total(rest, point)) == total(dividend, point)
  }
}

internal proof fn nothing_combines<V: Variable, C: Field>(
  quotients: [List<Term<V, C>>],
  divisors: [Run<V, C>],
) {
  require every quotient in quotients { quotient.is_empty() }
  decreases quotients.size
  claim every point: Point<V> { combination(quotients, divisors, point) == whole(0) }

  if quotients.size > 0 and divisors.size > 0 {
    nothing_combines(quotients[..quotients.size - 1], divisors[..divisors.size - 1])
  }
}

spec fn records<V: Variable, C: Field>(
  before: [List<Term<V, C>>],
  after: [List<Term<V, C>>],
  step: Step<V, C>,
) -> Bool {
  step.divisor < before.size
    and after.size == before.size
    and identical(after, before.with_item_at(step.divisor, after[step.divisor]))
    and identical(after[step.divisor], before[step.divisor] + [step.factor])
}

proof fn combination_grows<V: Variable, C: Field>(
  before: [List<Term<V, C>>],
  after: [List<Term<V, C>>],
  step: Step<V, C>,
  divisors: [Run<V, C>],
  point: Point<V>,
) {
  require records(before, after, step), divisors.size == before.size
  decreases before.size

  spec added = step.factor.at(point).times(total(divisors[step.divisor], point))
  claim combination(after, divisors, point) == combination(before, divisors, point).plus(added)

  last = before.size - 1
  earlier = combination(before[..last], divisors[..last], point)
  (quotient, divisor) = (total(before[last], point), total(divisors[last], point))
  if step.divisor == last {
    fraction.factors_add(quotient, step.factor.at(point), divisor)
    fraction.sums_regroup(earlier, quotient.times(divisor), added)
  } else {
    combination_grows(before[..last], after[..last], step, divisors[..last], point)
    fraction.sums_swap(earlier, added, quotient.times(divisor))
  }
}

// Each pair has the quotients and what's left of the dividend.
internal proof fn step_rebuilds<V: Variable, C: Field>(
  before: ([List<Term<V, C>>], [Term<V, C>]),
  after: ([List<Term<V, C>>], [Term<V, C>]),
  step: Step<V, C>,
  divisors: [Run<V, C>],
  dividend: [Term<V, C>],
) {
  require rebuilds(before.0, divisors, before.1, dividend), records(before.0, after.0, step)
  require terms.is_sum_with_multiple(before.1, after.1, step.factor, divisors[step.divisor])
  claim rebuilds(after.0, divisors, after.1, dividend)

  prove every point: Point<V> {
    combination(after.0, divisors, point).plus(total(after.1, point)) == total(dividend, point)
  } by {
    combination_grows(before.0, after.0, step, divisors, point)
    (combined, rest) = (combination(before.0, divisors, point), total(after.1, point))
    added = step.factor.at(point).times(total(divisors[step.divisor], point))
    fraction.sums_swap(combined, added, rest)
    fraction.sums_regroup(combined, rest, added)
  }
}
