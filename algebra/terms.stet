// Adding up terms, which is most of the work of every operation.

part proofs/terms

import ./fraction { Fraction, whole }
import ./monomial { DegreeOverflow, Monomial, Point }
import ./ring { Ring }
import ./term_order { TermOrder }
import ./variable { Variable }

pub data Term<V: Variable, C: Ring> { coefficient: C, monomial: Monomial<V> }

// Terms in strictly descending order, none of which is zero.
internal type Run<V: Variable, C: Ring> = List<Term<V, C>>

internal fn Term.neg(self) -> Term<V, C> {
  claim every point: Point<V> { result.at(point) == whole(-1).times(@at(point)) } by {
    fraction.products_regroup(whole(-1), @coefficient.number(), @monomial.at(point))
  }

  Term { coefficient: @coefficient.neg(), monomial: @monomial }
}

// A sum that's still being added up. It's a stack of runs, and only runs of similar sizes are
// merged, so adding a few terms to a long sum doesn't pass over all of it.
internal type Sum<V: Variable, C: Ring> { runs: List<Deque<Term<V, C>>> }

internal fn Sum.new() -> Sum<V, C> {
  claim result.terms().is_empty()

  Sum { runs: [] }
}

// Every call on one Sum has to be given the same order.
internal fn Sum.add_run(edit self, take run: Deque<Term<V, C>>, order: TermOrder<V>) {
  claim agree(@terms(), (old self).terms() + (old run).items())

  var merged = take run
  while @runs.last() is some(top) and top.size <= 2 * merged.size {
    invariant agree(@terms() + merged.items(), (old self).terms() + (old run).items())

    spec unmerged = top.items() + merged.items()
    merged = merge(@runs.remove(@runs.size - 1), merged, order)
    proof agree_within(@terms(), unmerged, merged.items(), [])
  }

  @runs.push(merged)
}

// Adds a run times a term. Multiplying by a monomial leaves a run in order.
internal fn Sum.add_multiple(edit self, run: [Term<V, C>], factor: Term<V, C>, order: TermOrder<V>)
    fails DegreeOverflow {
  claim if succeeds {
    is_sum_with_multiple(@terms(), (old self).terms(), factor, run)
  }

  claim if succeeds { agree_where_zero(run, @terms(), (old self).terms()) }

  var multiple = Deque<Term<V, C>>()
  multiple.reserve(run.size)
  for at, term in run {
    invariant is_multiple(multiple.items(), factor, run[..at])

    spec before = multiple.items()

    // In some rings, such as the numbers modulo 6, a product can be zero though its factors aren't.
    coefficient = factor.coefficient.mul(term.coefficient)
    if not coefficient.is_zero() {
      multiple.push_back(Term { coefficient, monomial: factor.monomial.mul(term.monomial) })
    }

    proof multiple_grows(before, multiple.items(), factor, run[..at + 1])
  }

  spec added = multiple.items()
  @add_run(multiple, order)
  prove is_sum_with_multiple(@terms(), (old self).terms(), factor, run) by {
    totals_add((old self).terms(), added)
  }

  proof multiple_of_zero(@terms(), (old self).terms(), factor, run)
}

// Removes the greatest term of the sum, or returns none if the sum is zero.
internal fn Sum.pop_leading(edit self, order: TermOrder<V>) -> Term<V, C>? {
  claim agree(if result is some(term) { [term] + @terms() } else { @terms() }, (old self).terms())

  loop {
    invariant agree(@terms(), (old self).terms())

    var leading = @take_first(try @leading_run(order))
    for at in 0..@runs.size {
      invariant agree([leading] + @terms(), (old self).terms())

      if @runs[at].first() is some(first) and first.monomial == leading.monomial {
        spec (earlier, rest) = (leading, @terms())
        like = @take_first(at)
        leading.coefficient = leading.coefficient.add(like.coefficient)
        proof agree_within([earlier], [like] + @terms(), rest, [])
        proof heads_merge([], [earlier], [like] + @terms(), leading)
      }
    }

    if not leading.coefficient.is_zero() { return leading }
    proof zero_adds_nothing([], leading, @terms())
  }
}

fn Sum.take_first(edit self, at: Size) -> Term<V, C> {
  claim agree([result] + @terms(), (old self).terms()) by { first_moves_out(old @runs, @runs, at) }
  claim @runs.size == old @runs.size and identical(result, (old @runs)[at][0])

  @runs[at].remove(0)
}

// Finds the run whose first term is greatest.
fn Sum.leading_run(self, order: TermOrder<V>) -> Size? {
  var best: Size? = none
  for at, run in @runs {
    first = run.first() else continue
    if best is some(leader) and order.compare(@runs[leader][0].monomial, first.monomial) >= 0 {
      continue
    }

    best = at
  }

  best
}

internal fn Sum.into_run(take self, order: TermOrder<V>) -> Run<V, C> {
  claim agree(result, (old self).terms())

  var runs = take @runs, merged = Deque<Term<V, C>>()
  while runs.pop() is some(run) {
    invariant agree(joined(runs) + merged.items(), (old self).terms())

    spec unmerged = run.items() + merged.items()
    merged = merge(run, merged, order)
    proof agree_within(joined(runs), unmerged, merged.items(), [])
  }

  merged.into_list()
}

// Makes a run from any terms, by sorting them, adding like ones and dropping zeros.
internal fn collect<V: Variable, C: Ring>(terms: [Term<V, C>], order: TermOrder<V>) -> Run<V, C> {
  claim agree(result, terms)

  var sum = Sum<V, C>.new()
  for at, term in terms {
    invariant agree(sum.terms(), terms[..at])

    proof zero_adds_nothing(sum.terms(), term, [])
    if not term.coefficient.is_zero() { sum.add_run(Deque.of([term]), order) }
  }

  sum.into_run(order)
}

// Returns the sum of two runs.
internal fn merge<V: Variable, C: Ring>(
  take left: Deque<Term<V, C>>,
  take right: Deque<Term<V, C>>,
  order: TermOrder<V>,
) -> Deque<Term<V, C>> {
  claim agree(result.items(), (old left).items() + (old right).items())

  if right.is_empty() { return left }
  var merged = Deque<Term<V, C>>()
  merged.reserve(left.size + right.size)
  while not left.is_empty() or not right.is_empty() {
    invariant agree(
      merged.items() + left.items() + right.items(),
      (old left).items() + (old right).items(),
    )

    spec (done, lefts, rights) = (merged.items(), left.items(), right.items())
    comparison = if right.is_empty() {
      1
    } else if left.is_empty() {
      -1
    } else {
      order.compare(left[0].monomial, right[0].monomial)
    }

    if comparison > 0 {
      merged.push_back(left.remove(0))
    } else if comparison < 0 {
      merged.push_back(right.remove(0))
      proof swap_within(done, lefts, [rights[0]], right.items())
      prove done + lefts + rights == done + lefts + [rights[0]] + right.items()
    } else {
      var term = left.remove(0)
      term.coefficient = term.coefficient.add(right.remove(0).coefficient)
      proof heads_merge(done, lefts, rights, term)
      if not term.coefficient.is_zero() { merged.push_back(term) }
    }
  }

  merged
}

pub spec fn Term.at(self, point: Point<V>) -> Fraction {
  @coefficient.number().times(@monomial.at(point))
}

// What some terms add up to at a point.
pub spec fn total<V: Variable, C: Ring>(terms: [Term<V, C>], point: Point<V>) -> Fraction {
  last = terms.last() else return whole(0)
  total(terms[..terms.size - 1], point).plus(last.at(point))
}
