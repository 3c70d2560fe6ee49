// Buchberger's algorithm, in a form that can stop after any step and carry on later.

import ./monomial { DegreeOverflow, Monomial }
import ./reduction { Divisor, Reduction }
import ./ring { Field }
import ./term_order { TermOrder }
import ./terms { Sum, Term }
import ./variable { Variable }

// The work is in three stages, each of which waits until the earlier ones have nothing to do:
// 1. A waiting polynomial is reduced, and what's left of it becomes a divisor.
// 2. A pair of divisors gives another waiting polynomial.
// 3. Each divisor's tail is reduced, which makes the basis the only one for its equations and
//    order.
internal type Completion<V: Variable, C: Field> {
  internal readonly order: TermOrder<V>,
  // These are in ascending order. Each has the leading coefficient 1, and no leading monomial
  // divides another.
  internal readonly divisors: List<Divisor<V, C>> = [],
  // Both of these are taken from the end.
  waiting: List<List<Term<V, C>>>,
  pairs: List<Pair<V, C>> = [],
  tails_reduced: Size = 0,
}

// Two divisors, and the least common multiple of their leading monomials.
type Pair<V: Variable, C: Field> { first: Divisor<V, C>, second: Divisor<V, C>, lcm: Monomial<V> }

// Each equation is a run in this order.
internal fn Completion.new(
  take equations: List<List<Term<V, C>>>,
  order: TermOrder<V>,
) -> Completion<V, C> {
  Completion { order, waiting: equations.reversed() }
}

internal fn Completion.is_done(self) -> Bool {
  @waiting.is_empty() and @pairs.is_empty() and @tails_reduced == @divisors.size
}

// Works until it's done or the budget is spent. After a failure some work may be missing, so the
// Completion has to be dropped.
internal fn Completion.advance(edit self, budget: Int) fails DegreeOverflow {
  var steps_left = budget
  while steps_left > 0 and not @is_done() {
    if @waiting.pop() is some(run) {
      reduced = reduce(run, @divisors, @order, edit steps_left)
      if not reduced.is_finished {
        @waiting.push(reduced.run)
      } else if not reduced.run.is_empty() {
        @add_divisor(monic(reduced.run))
      }
    } else if @pairs.pop() is some(pair) {
      @waiting.push(s_polynomial(pair, @order))
    } else {
      divisor = @divisors[@tails_reduced]
      tail = reduce(divisor[1..], @divisors, @order, edit steps_left)
      @divisors[@tails_reduced] = Frozen.of(divisor[..1] + tail.run)
      if tail.is_finished { @tails_reduced += 1 }
    }
  }
}

fn Completion.add_divisor(edit self, take added: Divisor<V, C>) fails DegreeOverflow {
  lead = added[0].monomial
  @pairs.retain(pair => not pair.is_bridged_by(lead))
  @pairs.append(needed_pairs(@divisors, added))
  @pairs.sort_with((a, b) => @order.compare(a.lcm, b.lcm) > 0)

  // A divisor that the new one supersedes isn't lost, since their pair brings back what's left of
  // it.
  @divisors.retain(divisor => not lead.divides(divisor[0].monomial))
  at = @divisors.partition_point(divisor => @order.compare(divisor[0].monomial, lead) < 0)
  @divisors.insert(at, added)
}

// Most pairs would reduce to zero. These are Gebauer and Möller's rules for leaving those out.

// A pair isn't needed once both its divisors have a smaller pair with a third.
fn Pair.is_bridged_by(self, lead: Monomial<V>) -> Bool fails DegreeOverflow {
  lead.divides(@lcm)
    and @first[0].monomial.lcm(lead) != @lcm
    and @second[0].monomial.lcm(lead) != @lcm
}

// Nor is a pair whose leading monomials share no variable.
fn Pair.is_coprime(self) -> Bool {
  @lcm.degree - @first[0].monomial.degree == @second[0].monomial.degree
}

// Nor is a new pair whose lcm is a multiple of another new pair's. Of those with equal lcms one is
// kept, unless any of them is coprime.
fn needed_pairs<V: Variable, C: Field>(
  divisors: [Divisor<V, C>],
  added: Divisor<V, C>,
) -> List<Pair<V, C>> fails DegreeOverflow {
  pairs = divisors.map(divisor => Pair {
    first: divisor,
    second: added,
    lcm: divisor[0].monomial.lcm(added[0].monomial),
  })

  var needed = List<Pair<V, C>>()
  for pair in pairs {
    if pair.is_coprime() or needed.any(other => other.lcm == pair.lcm) { continue }
    is_covered = pairs.any(
      other => other.lcm.divides(pair.lcm) and (other.lcm != pair.lcm or other.is_coprime())
    )
    if not is_covered { needed.push(pair) }
  }

  needed
}

data Reduced<V: Variable, C: Field> { run: List<Term<V, C>>, is_finished: Bool }

// Finding that nothing more cancels counts as a step too, so that no work is free.
fn reduce<V: Variable, C: Field>(
  take run: List<Term<V, C>>,
  divisors: [Divisor<V, C>],
  order: TermOrder<V>,
  edit steps_left: Int,
) -> Reduced<V, C> fails DegreeOverflow {
  var reduction = Reduction.of(run, order), is_finished = false
  while steps_left > 0 and not is_finished {
    steps_left -= 1
    is_finished = reduction.step(divisors, order) is none
  }

  Reduced { run: reduction.into_run(order), is_finished }
}

// Scales a run that isn't empty so that its leading coefficient is 1.
fn monic<V: Variable, C: Field>(run: [Term<V, C>]) -> Divisor<V, C> {
  inverse = C.one().div(run[0].coefficient) else panic("a field can divide by all but zero")
  Frozen.of(run.map(term => Term {
    coefficient: inverse.mul(term.coefficient),
    monomial: term.monomial,
  }))
}

// Multiplies both divisors up to the same leading term, and subtracts one from the other.
fn s_polynomial<V: Variable, C: Field>(pair: Pair<V, C>, order: TermOrder<V>) -> List<Term<V, C>>
    fails DegreeOverflow {
  var difference = Sum<V, C>.new()
  difference.add_multiple(pair.first, factor_to(pair.lcm, pair.first), order)
  difference.add_multiple(pair.second, factor_to(pair.lcm, pair.second).neg(), order)
  difference.into_run(order)
}

fn factor_to<V: Variable, C: Field>(lcm: Monomial<V>, divisor: Divisor<V, C>) -> Term<V, C> {
  monomial = lcm.div(divisor[0].monomial) else panic("a pair's lcm is a multiple of both its leads")
  Term { coefficient: C.one(), monomial }
}
