// Adding up terms, which is most of the work of every operation.

part proofs/terms, proofs/runs

import ./fraction { Fraction, whole }
import ./monomial { DegreeOverflow, Monomial, Point }
import ./ring { Ring }
import ./term_order { TermOrder }
import ./variable { Variable, has_places }
import ./vectors { Vector }

pub data Term<V: Variable, C: Ring> { coefficient: C, monomial: Monomial<V> }

// Terms in strictly descending order, none of which is zero.
internal type Run<V: Variable, C: Ring> = List<Term<V, C>>

internal fn Term.neg(self) -> Term<V, C> {
  claim every point: Point<V> { result.at(point) == whole(-1).times(@at(point)) } by {
    fraction.products_regroup(whole(-1), @coefficient.number(), @monomial.at(point))
  }

  claim identical(result.monomial, @monomial)
  claim result.coefficient.number() == whole(-1).times(@coefficient.number())
  claim result.is_zero() == @is_zero() by { fraction.zero_ratio(-1, 1) }

  Term { coefficient: @coefficient.neg(), monomial: @monomial }
}

// Returns none if the variable doesn't occur.
internal fn Term.derivative(self, variable: V) -> Term<V, C>? {
  claim if is_modeled<V, C>() {
    match result {
      some(term) => every point: Point<V> { @slope(variable, point) == term.at(point) }
      none => every point: Point<V> { @slope(variable, point) == whole(0) }
    }
  }

  proof monomial.absent_is_flat(@monomial, variable)
  lowered = try @monomial.div(Monomial(variable))
  exponent = ring.from_int<C>(@monomial.exponent(variable))
  prove every point: Point<V> {
    if is_modeled<V, C>() {
      @coefficient.number().times(exponent.number()).times(lowered.at(point))
        == @slope(variable, point)
    }
  } by {
    monomial.power_rule(@monomial, lowered, variable, point)
    fraction.products_regroup(@coefficient.number(), exponent.number(), lowered.at(point))
  }

  Term { coefficient: @coefficient.mul(exponent), monomial: lowered }
}

// A sum that's still being added up. It's a stack of runs, and only runs of similar sizes are
// merged, so adding a few terms to a long sum doesn't pass over all of it.
internal type Sum<V: Variable, C: Ring> { runs: List<Deque<Term<V, C>>> }

internal fn Sum.new() -> Sum<V, C> {
  claim result.terms().is_empty() and result.is_empty()

  Sum { runs: [] }
}

// Every call on one Sum has to be given the same order.
internal fn Sum.add_run(edit self, take run: Deque<Term<V, C>>, order: TermOrder<V>) {
  spec weights = order.weights()
  spec limit = max((old self).top(weights), top_of((old run).items(), weights))
  proved require @has_runs(weights), is_run(run.items(), weights)
  claim agree(@terms(), (old self).terms() + (old run).items())
  claim @has_runs(weights) and @top(weights) <= limit

  var merged = take run
  while @runs.last() is some(top) and top.size <= 2 * merged.size {
    invariant agree(@terms() + merged.items(), (old self).terms() + (old run).items())

    spec unmerged = top.items() + merged.items()
    merged = merge(@runs.remove(@runs.size - 1), merged, order)
    proof agree_within(@terms(), unmerged, merged.items(), [])
  }

  @runs.push(merged)
}

// Adds a run times a term. Multiplying by a monomial leaves a run in order.
internal fn Sum.add_multiple(edit self, run: [Term<V, C>], factor: Term<V, C>, order: TermOrder<V>)
    fails DegreeOverflow {
  spec weights = order.weights()
  spec limit = if run.is_empty() { -1 } else { factor.weight(weights) + top_of(run, weights) }
  proved require @has_runs(weights), is_run(run, weights)
  claim if succeeds {
    @has_runs(weights) and @top(weights) <= max((old self).top(weights), limit)
  }

  claim if succeeds {
    is_sum_with_multiple(@terms(), (old self).terms(), factor, run)
  }

  claim if succeeds { agree_where_zero(run, @terms(), (old self).terms()) }

  var multiple = Deque<Term<V, C>>()
  multiple.reserve(run.size)
  for at, term in run {
    invariant is_multiple(multiple.items(), factor, run[..at])
    invariant is_run(multiple.items(), weights) and top_of(multiple.items(), weights) <= limit
    invariant if is_modeled<V, C>() and at < run.size {
      every each in multiple.items() {
        each.weight(weights) > factor.weight(weights) + run[at].weight(weights)
      }
    }

    spec before = multiple.items()

    // In some rings, such as the numbers modulo 6, a product can be zero though its factors aren't.
    coefficient = factor.coefficient.mul(term.coefficient)
    if not coefficient.is_zero() {
      multiple.push_back(Term { coefficient, monomial: factor.monomial.mul(term.monomial) })
    }

    proof vectors.weights_add(weights, factor.monomial.exponents(), term.monomial.exponents())
    proof multiple_grows(before, multiple.items(), factor, run[..at + 1])
  }

  spec added = multiple.items()
  @add_run(multiple, order)
  prove is_sum_with_multiple(@terms(), (old self).terms(), factor, run) by {
    totals_add((old self).terms(), added)
  }

  proof multiple_of_zero(@terms(), (old self).terms(), factor, run)
}

// Removes the greatest term of the sum, or returns none if the sum is zero.
internal fn Sum.pop_leading(edit self, order: TermOrder<V>) -> Term<V, C>? {
  spec weights = order.weights()
  proved require @has_runs(weights)
  claim agree(if result is some(term) { [term] + @terms() } else { @terms() }, (old self).terms())
  claim @has_runs(weights)
  claim if result is some(term) {
    not is_modeled<V, C>()
      or (not term.is_zero() and @top(weights) < term.weight(weights) <= (old self).top(weights))
  } else {
    @is_empty()
  }

  loop {
    invariant agree(@terms(), (old self).terms())
    invariant @has_runs(weights) and @top(weights) <= (old self).top(weights)

    var leading = @take_first(try @leading_run(order))
    spec monomial = leading.monomial
    for at in 0..@runs.size {
      invariant agree([leading] + @terms(), (old self).terms())
      invariant @has_runs(weights) and identical(leading.monomial, monomial)
      invariant every run in @runs { top_of(run.items(), weights) <= monomial.weight(weights) }
      invariant every i in 0..at { top_of(@runs[i].items(), weights) < monomial.weight(weights) }

      proof if @runs[at].size > 0 {
        term_order.weights_differ(order, @runs[at][0].monomial, monomial)
      }

      if @runs[at].first() is some(first) and first.monomial == leading.monomial {
        spec (earlier, rest) = (leading, @terms())
        like = @take_first(at)
        leading.coefficient = leading.coefficient.add(like.coefficient)
        proof agree_within([earlier], [like] + @terms(), rest, [])
        proof heads_merge([], [earlier], [like] + @terms(), leading)
      }
    }

    if not leading.coefficient.is_zero() { return leading }
    proof zero_adds_nothing([], leading, @terms())
  }
}

fn Sum.take_first(edit self, at: Size) -> Term<V, C> {
  claim agree([result] + @terms(), (old self).terms()) by { first_moves_out(old @runs, @runs, at) }
  claim @runs.size == old @runs.size and identical(result, (old @runs)[at][0])
  claim identical(@runs, (old @runs).with_item_at(at, @runs[at]))
  claim identical(@runs[at].items(), (old @runs)[at].items()[1..])

  @runs[at].remove(0)
}

// Finds the run whose first term is greatest.
fn Sum.leading_run(self, order: TermOrder<V>) -> Size? {
  claim is_leader(result, @runs, order.weights())

  var best: Size? = none
  for at, run in @runs {
    // It's the leader of the runs so far.
    invariant is_leader(best, @runs[..at], order.weights())

    first = run.first() else continue
    if best is some(leader) and order.compare(@runs[leader][0].monomial, first.monomial) >= 0 {
      continue
    }

    best = at
  }

  best
}

internal fn Sum.into_run(take self, order: TermOrder<V>) -> Run<V, C> {
  spec weights = order.weights()
  proved require @has_runs(weights)
  claim agree(result, (old self).terms())
  claim is_run(result, weights) and top_of(result, weights) <= (old self).top(weights)
  claim if (old self).is_empty() { result.is_empty() }

  var runs = take @runs, merged = Deque<Term<V, C>>()
  while runs.pop() is some(run) {
    invariant agree(joined(runs) + merged.items(), (old self).terms())

    spec unmerged = run.items() + merged.items()
    merged = merge(run, merged, order)
    proof agree_within(joined(runs), unmerged, merged.items(), [])
  }

  merged.into_list()
}

// Makes a run from any terms, by sorting them, adding like ones and dropping zeros.
internal fn collect<V: Variable, C: Ring>(terms: [Term<V, C>], order: TermOrder<V>) -> Run<V, C> {
  claim agree(result, terms)
  claim is_run(result, order.weights())

  var sum = Sum<V, C>.new()
  for at, term in terms {
    invariant agree(sum.terms(), terms[..at])

    proof zero_adds_nothing(sum.terms(), term, [])
    if not term.coefficient.is_zero() { sum.add_run(Deque.of([term]), order) }
  }

  sum.into_run(order)
}

// Returns the sum of two runs.
internal fn merge<V: Variable, C: Ring>(
  take left: Deque<Term<V, C>>,
  take right: Deque<Term<V, C>>,
  order: TermOrder<V>,
) -> Deque<Term<V, C>> {
  spec weights = order.weights()
  spec limit = max(top_of((old left).items(), weights), top_of((old right).items(), weights))
  proved require is_run(left.items(), weights), is_run(right.items(), weights)
  claim agree(result.items(), (old left).items() + (old right).items())
  claim is_run(result.items(), weights) and top_of(result.items(), weights) <= limit
  claim if (old right).is_empty() { identical(result, old left) }

  if right.is_empty() { return left }
  var merged = Deque<Term<V, C>>()
  merged.reserve(left.size + right.size)
  while not left.is_empty() or not right.is_empty() {
    invariant agree(
      merged.items() + left.items() + right.items(),
      (old left).items() + (old right).items(),
    )
    invariant is_merging(merged.items(), left.items(), right.items(), weights, limit)

    spec (done, lefts, rights) = (merged.items(), left.items(), right.items())
    comparison = if right.is_empty() {
      1
    } else if left.is_empty() {
      -1
    } else {
      order.compare(left[0].monomial, right[0].monomial)
    }

    if comparison > 0 {
      merged.push_back(left.remove(0))
    } else if comparison < 0 {
      merged.push_back(right.remove(0))
      proof swap_within(done, lefts, [rights[0]], right.items())
      prove done + lefts + rights == done + lefts + [rights[0]] + right.items()
    } else {
      var term = left.remove(0)
      term.coefficient = term.coefficient.add(right.remove(0).coefficient)
      proof heads_merge(done, lefts, rights, term)
      if not term.coefficient.is_zero() { merged.push_back(term) }
    }
  }

  merged
}

pub spec fn Term.at(self, point: Point<V>) -> Fraction {
  @coefficient.number().times(@monomial.at(point))
}

pub spec fn Term.slope(self, variable: V, point: Point<V>) -> Fraction {
  @coefficient.number().times(monomial.slope_at(@monomial.powers, variable, point))
}

// What some terms add up to at a point.
pub spec fn total<V: Variable, C: Ring>(terms: [Term<V, C>], point: Point<V>) -> Fraction {
  last = terms.last() else return whole(0)
  total(terms[..terms.size - 1], point).plus(last.at(point))
}
