// Why moving, merging and multiplying terms keeps their total.

part of terms

// Two lists of terms add up to the same at every point.
internal spec fn agree<V: Variable, C: Ring>(a: [Term<V, C>], b: [Term<V, C>]) -> Bool {
  every point: Point<V> { total(a, point) == total(b, point) }
}

internal spec fn Sum.terms(self) -> [Term<V, C>] { joined(@runs) }

spec fn joined<V: Variable, C: Ring>(runs: [Deque<Term<V, C>>]) -> [Term<V, C>] {
  last = runs.last() else return []
  joined(runs[..runs.size - 1]) + last.items()
}

internal proof fn total_of_one<V: Variable, C: Ring>(term: Term<V, C>, point: Point<V>) {
  claim total([term], point) == term.at(point)
}

internal proof fn totals_of_one<V: Variable, C: Ring>(term: Term<V, C>) {
  claim every point: Point<V> {
    (coefficient, monomial) = (term.coefficient.number(), term.monomial.at(point))
    (monomial != whole(1) or total([term], point) == coefficient)
      and (coefficient != whole(1) or total([term], point) == monomial)
  } by {
    total_of_one(term, point)
    fraction.one_products(term.monomial.at(point))
  }
}

internal proof fn total_of_join<V: Variable, C: Ring>(
  a: [Term<V, C>],
  b: [Term<V, C>],
  point: Point<V>,
) {
  decreases b.size
  claim total(a + b, point) == total(a, point).plus(total(b, point))

  if b.last() is some(last) {
    rest = b[..b.size - 1]
    total_of_join(a, rest, point)
    fraction.sums_regroup(total(a, point), total(rest, point), last.at(point))
  }
}

internal proof fn totals_add<V: Variable, C: Ring>(a: [Term<V, C>], b: [Term<V, C>]) {
  claim every point: Point<V> { total(a + b, point) == total(a, point).plus(total(b, point)) } by {
    total_of_join(a, b, point)
  }
}

internal proof fn agree_within<V: Variable, C: Ring>(
  before: [Term<V, C>],
  a: [Term<V, C>],
  b: [Term<V, C>],
  after: [Term<V, C>],
) {
  require agree(a, b)
  claim agree(before + a + after, before + b + after)

  totals_add(before, a)
  totals_add(before, b)
}

proof fn swap_within<V: Variable, C: Ring>(
  before: [Term<V, C>],
  a: [Term<V, C>],
  b: [Term<V, C>],
  after: [Term<V, C>],
) {
  claim agree(before + a + b + after, before + b + a + after)

  prove every point: Point<V> { total(a + b, point) == total(b + a, point) } by {
    total_of_join(a, b, point)
    total_of_join(b, a, point)
  }

  agree_within(before, a + b, b + a, after)
}

proof fn first_moves_out<V: Variable, C: Ring>(
  before: [Deque<Term<V, C>>],
  after: [Deque<Term<V, C>>],
  at: Int,
) {
  require 0 <= at < before.size, before[at].size > 0, after.size == before.size
  require identical(after, before.with_item_at(at, after[at]))
  require identical(after[at].items(), before[at].items()[1..])
  decreases before.size
  claim agree([before[at][0]] + joined(after), joined(before))

  (last, first) = (before.size - 1, before[at][0])
  if at == last {
    swap_within([], [first], joined(before[..last]), after[at].items())
  } else {
    first_moves_out(before[..last], after[..last], at)
    agree_within([], [first] + joined(after[..last]), joined(before[..last]), before[last].items())
  }
}

spec fn is_sum_of_like<V: Variable, C: Ring>(
  sum: Term<V, C>,
  a: Term<V, C>,
  b: Term<V, C>,
) -> Bool {
  sum.monomial.powers == a.monomial.powers
    and a.monomial.powers == b.monomial.powers
    and sum.coefficient.number() == a.coefficient.number().plus(b.coefficient.number())
}

proof fn like_terms_add<V: Variable, C: Ring>(sum: Term<V, C>, a: Term<V, C>, b: Term<V, C>) {
  require is_sum_of_like(sum, a, b)
  claim agree([a] + [b], [sum])

  prove every point: Point<V> { total([a] + [b], point) == total([sum], point) } by {
    (first, second, monomial) =
      (a.coefficient.number(), b.coefficient.number(), a.monomial.at(point))
    total_of_one(a, point)

    // The same goes for b.
    total_of_one(b, point)
    fraction.factors_add(first, second, monomial)
  }
}

proof fn zero_adds_nothing<V: Variable, C: Ring>(
  before: [Term<V, C>],
  term: Term<V, C>,
  after: [Term<V, C>],
) {
  claim if term.coefficient.number() == whole(0) { agree(before + [term] + after, before + after) }

  if term.coefficient.number() == whole(0) { agree_within(before, [term], [], after) }
}

proof fn heads_merge<V: Variable, C: Ring>(
  done: [Term<V, C>],
  left: [Term<V, C>],
  right: [Term<V, C>],
  sum: Term<V, C>,
) {
  require left.size > 0, right.size > 0, is_sum_of_like(sum, left[0], right[0])
  claim agree(done + left + right, done + [sum] + left[1..] + right[1..])
  claim if sum.coefficient.number() == whole(0) {
    agree(done + left + right, done + left[1..] + right[1..])
  }

  swap_within(done + [left[0]], left[1..], [right[0]], right[1..])
  like_terms_add(sum, left[0], right[0])
  agree_within(done, [left[0]] + [right[0]], [sum], left[1..] + right[1..])
  zero_adds_nothing(done, sum, left[1..] + right[1..])
}

internal proof fn negated_total<V: Variable, C: Ring>(
  terms: [Term<V, C>],
  negated: [Term<V, C>],
  point: Point<V>,
) {
  require negated.size == terms.size
  require every at in 0..terms.size {
    negated[at].at(point) == whole(-1).times(terms[at].at(point))
  }

  decreases terms.size
  claim total(negated, point) == whole(-1).times(total(terms, point))

  if terms.last() is some(last) {
    negated_total(terms[..terms.size - 1], negated[..terms.size - 1], point)
    fraction.products_distribute(whole(-1), total(terms[..terms.size - 1], point), last.at(point))
  }
}

spec fn is_multiple<V: Variable, C: Ring>(
  multiple: [Term<V, C>],
  factor: Term<V, C>,
  run: [Term<V, C>],
) -> Bool {
  every point: Point<V> {
    total(multiple, point) == factor.at(point).times(total(run, point))
  }
}

internal spec fn is_sum_with_multiple<V: Variable, C: Ring>(
  sum: [Term<V, C>],
  start: [Term<V, C>],
  factor: Term<V, C>,
  run: [Term<V, C>],
) -> Bool {
  every point: Point<V> {
    total(sum, point) == total(start, point).plus(factor.at(point).times(total(run, point)))
  }
}

internal spec fn agree_where_zero<V: Variable, C: Ring>(
  run: [Term<V, C>],
  a: [Term<V, C>],
  b: [Term<V, C>],
) -> Bool {
  every point: Point<V> {
    if total(run, point) == whole(0) { total(a, point) == total(b, point) }
  }
}

internal proof fn multiple_of_zero<V: Variable, C: Ring>(
  sum: [Term<V, C>],
  start: [Term<V, C>],
  factor: Term<V, C>,
  run: [Term<V, C>],
) {
  require is_sum_with_multiple(sum, start, factor, run)
  claim agree_where_zero(run, sum, start)

  prove every point: Point<V> {
    if total(run, point) == whole(0) { total(sum, point) == total(start, point) }
  } by {
    prove total(start, point).plus(factor.at(point).times(whole(0))) == total(start, point)
  }
}

internal spec fn is_product_of_terms<V: Variable, C: Ring>(
  product: Term<V, C>,
  a: Term<V, C>,
  b: Term<V, C>,
) -> Bool {
  product.coefficient.number() == a.coefficient.number().times(b.coefficient.number())
    and every point: Point<V> {
      product.monomial.at(point) == a.monomial.at(point).times(b.monomial.at(point))
    }
}

proof fn multiple_grows<V: Variable, C: Ring>(
  before: [Term<V, C>],
  after: [Term<V, C>],
  factor: Term<V, C>,
  run: [Term<V, C>],
) {
  require run.size > 0, is_multiple(before, factor, run[..run.size - 1])
  require if after.size == before.size + 1 {
    identical(after[..before.size], before)
      and is_product_of_terms(after[before.size], factor, run[run.size - 1])
  } else {
    identical(after, before)
      and factor.coefficient.number().times(run[run.size - 1].coefficient.number()) == whole(0)
  }

  claim is_multiple(after, factor, run)

  last = run[run.size - 1]
  prove every point: Point<V> {
    total(after, point) == factor.at(point).times(total(run, point))
  } by {
    fraction.products_interchange(
      factor.coefficient.number(),
      factor.monomial.at(point),
      last.coefficient.number(),
      last.monomial.at(point),
    )
    fraction.products_distribute(
      factor.at(point),
      total(run[..run.size - 1], point),
      last.at(point),
    )
  }
}

internal spec fn is_product<V: Variable, C: Ring>(
  product: [Term<V, C>],
  a: [Term<V, C>],
  b: [Term<V, C>],
) -> Bool {
  every point: Point<V> {
    total(product, point) == total(a, point).times(total(b, point))
  }
}

internal proof fn product_grows<V: Variable, C: Ring>(
  before: [Term<V, C>],
  after: [Term<V, C>],
  factors: [Term<V, C>],
  run: [Term<V, C>],
) {
  require factors.size > 0, is_product(before, factors[..factors.size - 1], run)
  require is_sum_with_multiple(after, before, factors[factors.size - 1], run)
  claim is_product(after, factors, run)

  prove every point: Point<V> {
    total(after, point) == total(factors, point).times(total(run, point))
  } by {
    fraction.factors_add(
      total(factors[..factors.size - 1], point),
      factors[factors.size - 1].at(point),
      total(run, point),
    )
  }
}
