// Buchberger's algorithm, in a form that can stop after any step and carry on later.

part proofs/completion

import ./criterion { is_groebner_basis, is_s_polynomial, is_standard, leads_into, read_at }
import ./forms { Form }
import ./fraction { Fraction, whole }
import ./monomial { DegreeOverflow, Monomial, Point }
import ./pairs { Pair, PairQueue }
import ./probes { Probe, differ_below, is_monic, is_rewrite }
import ./reduced { have_reduced_tails, is_minimal, is_reduced_basis }
import ./reduction { Reduction, agree_given, all_vanish, are_runs, first_dividing, is_irreducible }
import ./ring { Field }
import ./search { Search, are_implied }
import ./term_forms { form_of, forms_of, is_monic_multiple }
import ./term_order { TermOrder }
import ./terms { Run, Sum, Term, is_modeled, is_run, top_of, total, totals_add }
import ./variable { Variable, has_places }
import ./vectors { Vector }

// A number of steps. A step of division cancels one term, or finds that there's none left to
// cancel. A step of pairing chooses one pair of divisors to try, or finds that one needs none.
pub type Budget = Int where it >= 0

// The work is in three stages, each of which waits until the earlier ones have nothing to do:
// 1. A waiting polynomial is reduced, and what's left of it becomes a divisor. With padding, that
//    then reduces the tails of the others that have its sugar.
// 2. New divisors have their pairs chosen, and then a pair gives another waiting polynomial.
// 3. Needless divisors are dropped and the others' tails are reduced, which makes the basis the
//    only one for its equations and order.
internal type Completion<V: Variable, C: Field> {
  internal readonly order: TermOrder<V>,
  internal readonly equations: ProofOnly<List<Run<V, C>>>,
  // Each has the leading coefficient 1. Until stage 3 they're all kept, oldest first, as `pairs`
  // knows them.
  internal readonly divisors: List<Run<V, C>> = [],
  // These are taken from the end.
  waiting: List<Waiting<V, C>>,
  pairs: PairQueue<V>,
  // The divisors whose tails have the newest one's lead. These are taken from the end too.
  untidy: List<Size> = [],
  // How many divisors came straight from the equations. They're the first.
  internal readonly from_equations: Size = 0,
  tails_reduced: Size = 0,
  internal readonly swelling: Swelling = :allowed,
}
  claim are_runs(@equations, @order.weights()) and are_runs(@divisors, @order.weights())
  claim every each in @waiting { is_run(each.run, @order.weights()) }

// Whether completion carries on when its fractions swell.
internal type Swelling =
  // It does, with padding where that helps.
  | allowed
  // It stops if a step of reducing a pair has a swollen factor, or if padding starts.
  | watched
  // That has happened, and it does no more work.
  | seen

type Waiting<V: Variable, C: Field> { run: Run<V, C>, origin: Origin }

// One of the equations, or what a pair with this sugar gave (see pairs.stet).
type Origin = equation | pair(i128)

// An equation brings no sugar, so its divisor's is just its own degree.
fn Origin.sugar(self) -> i128 {
  match self {
    :equation => 0
    :pair(sugar) => sugar
  }
}

internal fn Completion.new(equations: [Run<V, C>], order: TermOrder<V>) -> Completion<V, C> {
  proved require are_runs(equations, order.weights())
  claim result.is_sound()
    and identical(result.equations, equations)
    and identical(result.order, order)
    and result.backlog() == 0
    and result.swelling is :allowed
  claim every point: Point<V> {
    if all_vanish(equations, point) { result.holds_at(point) }
  }

  var waiting = equations.map(run => Waiting { run, origin: :equation }).reversed()

  // With the least lead first, a definition such as x - y^2 is substituted into the other equations
  // before any padding starts, which would make that slow.
  if order.is_lex() {
    waiting.sort_with((a, b) => has_greater_lead(a.run, b.run, order))
  }

  started = Completion { order, equations: proof_only(equations), waiting, pairs: PairQueue() }
  proof if is_modeled<V, C>() { completion_starts(started) }
  started
}

// Zero has no lead, and counts as the least.
fn has_greater_lead<V: Variable, C: Field>(
  a: Run<V, C>,
  b: Run<V, C>,
  order: TermOrder<V>,
) -> Bool {
  claim if is_modeled<V, C>() {
    result == (top_of(a, order.weights()) > top_of(b, order.weights()))
  }

  not a.is_empty() and (b.is_empty() or order.compare(a[0].monomial, b[0].monomial) > 0)
}

internal fn Completion.is_done(self) -> Bool {
  @waiting.is_empty() and @pairs.is_empty() and @tails_reduced == @divisors.size
}

// This is for a caller that has a better way than padding to keep fractions short.
internal fn Completion.watch_for_swelling(edit self) {
  claim identical(self, Completion { ..old self, swelling: :watched })

  @swelling = :watched
}

fn Completion.notice_swelling(edit self) {
  if @swelling is :watched { @swelling = :seen }
}

// Works until it's done, the budget is spent or swelling is seen, and returns the steps that are
// left. After a failure some work may be missing, so the Completion has to be dropped.
internal fn Completion.advance(edit self, budget: Budget) -> Budget fails DegreeOverflow {
  proved require @is_sound()
  claim if succeeds { @is_sound() and @has_same_goal(old self) }
  claim if succeeds { @follows_from(old self) }
  claim steps_taken() <= budget
  claim if succeeds { steps_taken() == budget - result }
  claim if succeeds { @is_done() or result == 0 or @swelling is :seen }

  // A sum is only judged when the call ends, but one count also binds a call that never returns.
  claim Reduction.step.calls.size <= budget
  claim PairQueue.choose.calls.size <= budget

  // Pairs can't pile up faster than the budget is spent.
  claim if succeeds { @backlog() + result <= (old self).backlog() + budget }

  var steps_left = budget
  while steps_left > 0 and not @is_done() and @swelling is not :seen {
    // Nothing is added that the equations don't imply.
    invariant @follows_from(old self)
    invariant has_paid(budget, steps_left)
    invariant @is_sound() and @has_same_goal(old self)
    invariant steps_left >= 0 and @pairs.backlog() + steps_left <= (old @pairs).backlog() + budget

    spec before = self
    if @waiting.pop() is some(next) {
      if @reduce_waiting(next, edit steps_left) is some(remainder) {
        @add_divisor(remainder)
        if remainder.origin is :pair(sugar) and @needs_padding(sugar) { @start_padding() }
      }
    } else if @pairs.is_choosing() and not @untidy.is_empty() {
      @tidy_next_tail(edit steps_left)
    } else if @pairs.is_choosing() {
      steps_left -= 1
      @pairs.choose(@order)
      proof if is_modeled<V, C>() { choosing_keeps_searching(before, self) }
    } else if @pairs.pop() is some(pair) {
      run = s_polynomial(@divisors[pair.first], @divisors[pair.second], pair.lcm.monomial, @order)
      @waiting.push(Waiting { run, origin: :pair(pair.sugar) })
      proof if is_modeled<V, C>() { pairing_keeps_searching(before, self, pair) }
    } else {
      proof if is_modeled<V, C>() { search_is_over(self) }
      if @tails_reduced == 0 { @divisors = minimal(@divisors, @order) }
      proof if is_modeled<V, C>() { dropping_keeps_basis(before, self) }
      @reduce_next_tail(edit steps_left)
    }
  }

  steps_left
}

// Returns the polynomial's remainder, unless that's zero. If it has to stop before there is one,
// what's left goes back to wait.
fn Completion.reduce_waiting(edit self, next: Waiting<V, C>, edit steps_left: Int) -> Waiting<V, C>?
    fails DegreeOverflow {
  proved require steps_left > 0, is_run(next.run, @order.weights()), @is_sound_with(next)
  claim if succeeds { @has_same_goal(old self) }
  claim if succeeds {
    match result {
      some(remainder) => is_run(remainder.run, @order.weights()) and @is_sound_with(remainder)
      none => @is_sound()
    }
  }

  claim has_paid(old steps_left, steps_left)
  claim 0 <= steps_left <= old steps_left and @pairs.backlog() <= (old @pairs).backlog()
  claim if succeeds {
    every point: Point<V> {
      if (old self).holds_at(point) and next.holds_at(point) {
        @holds_at(point) and (result?.holds_at(point) else true)
      }
    }
  }

  spec before = @search(@waiting + [next])
  proof if is_modeled<V, C>() { live_divisors_are_usable(self, @waiting + [next]) }
  sugar = next.origin.sugar()
  is_watched = @swelling is :watched and next.origin is :pair(_)
  Reduced { run, ending } = reduce(
    next.run,
    @divisors,
    @order,
    edit steps_left,
    monomial => @pairs.divisor_for(monomial, sugar),
    factor => is_watched and factor.is_swollen(),
  )
  prove if is_modeled<V, C>() {
    is_rewrite(form_of(next.run), form_of(run), before.live(), before.weights)
  }

  rest = Waiting { run, origin: next.origin }
  proof if is_modeled<V, C>() { reducing_keeps_searching(self, next, rest) }
  if ending is :finished {
    return if rest.run.is_empty() { none } else { rest }
  }

  if ending is :stopped { @notice_swelling() }
  @waiting.push(rest)
  none
}

fn Completion.add_divisor(edit self, remainder: Waiting<V, C>) fails DegreeOverflow {
  proved require is_run(remainder.run, @order.weights()), @is_sound_with(remainder)
  claim if succeeds { @is_sound() and @has_same_goal(old self) }
  claim if succeeds and remainder.origin is :pair(_) { @pairs.is_padded or @can_pad() }
  claim @pairs.backlog() <= (old @pairs).backlog()
  claim if succeeds {
    every point: Point<V> {
      if (old self).holds_at(point) and remainder.holds_at(point) { @holds_at(point) }
    }
  }

  (run, sugar) = (remainder.run[..], remainder.origin.sugar())
  highest = run.max_by(term => term.monomial.degree) else panic("zero never becomes a divisor")
  @untidy = @padded_with_term(run[0].monomial, sugar)
  @pairs.add_divisor(run[0].monomial, max(sugar, highest.monomial.degree))
  @divisors.push(monic(run, @order))
  if remainder.origin is :equation { @from_equations += 1 }
  proof if is_modeled<V, C>() { new_divisor_keeps_searching(old self, self, remainder) }
}

// Judges by the newest divisor, which came of a pair with this sugar.
//
// Padding (see pairs.stet) isn't used from the start, since it can be a thousand times slower on
// systems whose coefficients stay short. It only helps against a divisor that lets pairs run ahead
// of their sugar, and that does more than swap one term for another.
fn Completion.needs_padding(self, sugar: i128) -> Bool {
  if @pairs.is_padded { return false }
  newest = @divisors[@divisors.size - 1]
  degree = newest[0].monomial.degree
  raises_degrees = newest.any(term => term.monomial.degree > degree)

  // Padding can take a divisor for each degree of a fall, so it's no help with one that was made in
  // a few leaps, as when x^2000 is divided away.
  has_fallen_gradually = degree < sugar < i128(degree) + @divisors.size
  newest.size > 2
    and (raises_degrees or has_fallen_gradually)
    and newest.any(term => term.coefficient.is_swollen())
}

fn Completion.start_padding(edit self) {
  proved require @can_pad()
  claim @is_sound() and @has_same_goal(old self) and @follows_from(old self)
  claim @pairs.backlog() <= (old @pairs).backlog()

  @pairs.start_padding(@from_equations)
  @notice_swelling()

  // The search is still sound when it starts again with padding.
  proof if is_modeled<V, C>() {
    search.padding_keeps_sound((old self).search(@waiting), @pairs)
  }
}

// Finds the divisors that are padded to this sugar, and have a term with this monomial.
fn Completion.padded_with_term(self, monomial: Monomial<V>, sugar: i128) -> List<Size> {
  var found = List<Size>()
  for at, divisor in @divisors {
    if @pairs.padded_sugar(at) == sugar and divisor.any(term => term.monomial == monomial) {
      found.push(at)
    }
  }

  found
}

// This is the back substitution of Gaussian elimination. Without it, the first divisors of each
// sugar keep more terms and far longer fractions than the last, and every later pair pays for that.
fn Completion.tidy_next_tail(edit self, edit steps_left: Int) fails DegreeOverflow {
  proved require steps_left > 0, @is_sound(), @pairs.is_choosing()
  claim if succeeds { @is_sound() and @has_same_goal(old self) }
  claim has_paid(old steps_left, steps_left)
  claim 0 <= steps_left <= old steps_left and @pairs.backlog() <= (old @pairs).backlog()
  claim if succeeds { @follows_from(old self) }

  at = @untidy[@untidy.size - 1]
  sugar = @pairs.padded_sugar(at) else panic("only padded divisors are untidy")
  proof if is_modeled<V, C>() { live_divisors_are_usable(self, @waiting) }
  Reduced { run, ending } = reduce_tail(
    @divisors[at],
    @divisors,
    @order,
    edit steps_left,
    monomial => @pairs.divisor_for(monomial, sugar),
  )
  spec new_tail = run[1..]
  @divisors[at] = run
  if ending is :finished { _ = @untidy.pop() }
  proof if is_modeled<V, C>() { tidying_keeps_searching(old self, self, at, new_tail) }
}

// In stage 3 any divisor may reduce a tail, whatever its sugar.
fn Completion.reduce_next_tail(edit self, edit steps_left: Int) fails DegreeOverflow {
  proved require steps_left > 0,
    not is_modeled<V, C>() or (@has_basis() and @has_minimal_divisors())
  claim if succeeds { @is_sound() and @has_same_goal(old self) }
  claim has_paid(old steps_left, steps_left)
  claim 0 <= steps_left <= old steps_left and @pairs.backlog() <= (old @pairs).backlog()
  claim if succeeds { @follows_from(old self) }

  Reduced { run, ending } = reduce_tail(
    @divisors[@tails_reduced],
    @divisors,
    @order,
    edit steps_left,
    monomial => first_dividing(@divisors, monomial),
  )
  spec new_tail = run[1..]
  @divisors[@tails_reduced] = run
  if ending is :finished { @tails_reduced += 1 }
  proof if is_modeled<V, C>() { new_tail_keeps_basis(old self, self, new_tail) }
}

data Reduced<V: Variable, C: Field> { run: Run<V, C>, ending: Ending }

type Ending = finished | out_of_steps | stopped

// Returns the whole divisor, with all but its leading term reduced.
fn reduce_tail<V: Variable, C: Field>(
  divisor: Run<V, C>,
  divisors: [Run<V, C>],
  order: TermOrder<V>,
  edit steps_left: Int,
  choose: pure fn(Monomial<V>) -> Size?,
) -> Reduced<V, C> fails DegreeOverflow {
  require divisor.size > 0
  spec weights = order.weights()
  spec tail = divisor[1..]
  proved require steps_left > 0, is_run(divisor, weights), are_runs(divisors, weights)
  claim has_paid(old steps_left, steps_left)
  claim 0 <= steps_left <= old steps_left
  claim if succeeds {
    result.run.size > 0 and identical(result.run, divisor[..1] + result.run[1..])
  }

  claim if succeeds {
    is_run(result.run, weights) and agree_given(divisors, result.run, divisor)
  }

  claim if succeeds and is_modeled<V, C>() {
    differ_by_chosen(tail, result.run[1..], divisors, weights, top_of(tail, weights) + 1, choose)
  }

  claim if succeeds and result.ending is :finished {
    every term in result.run[1..] { choose(term.monomial) is none }
  }

  Reduced { run, ending } =
    reduce(divisor[1..], divisors, order, edit steps_left, choose, _ => false)
  prove divisor == divisor[..1] + tail
  proof totals_add(divisor[..1], tail)
  proof totals_add(divisor[..1], run)
  Reduced { run: divisor[..1] + run, ending }
}

// Finding that nothing more cancels counts as a step too, so that no work is free. After each
// other step, `stops_after` is given the coefficient that the divisor was multiplied by.
fn reduce<V: Variable, C: Field>(
  take run: Run<V, C>,
  divisors: [Run<V, C>],
  order: TermOrder<V>,
  edit steps_left: Int,
  choose: pure fn(Monomial<V>) -> Size?,
  stops_after: fn(C) -> Bool,
) -> Reduced<V, C> fails DegreeOverflow {
  spec weights = order.weights()
  spec limit = top_of(old run, weights) + 1
  proved require steps_left > 0, is_run(run, weights), are_runs(divisors, weights)
  claim has_paid(old steps_left, steps_left)
  claim 0 <= steps_left <= old steps_left
  claim if succeeds { agree_given(divisors, result.run, old run) }
  claim if succeeds {
    is_run(result.run, weights) and top_of(result.run, weights) < limit
  }

  claim if succeeds and is_modeled<V, C>() {
    differ_by_chosen(old run, result.run, divisors, weights, limit, choose)
  }

  claim if succeeds and result.ending is :finished {
    every term in result.run { choose(term.monomial) is none }
  }

  var reduction = Reduction.of(run, order), ending = Ending.out_of_steps
  proof if has_places<V>() {
    term_forms.agreeing_terms_read_alike(reduction.terms(), old run)
  }

  while steps_left > 0 and ending is :out_of_steps {
    invariant has_paid(old steps_left, steps_left)
    invariant 0 <= steps_left <= old steps_left
    invariant agree_given(divisors, reduction.terms(), old run)
    invariant reduction.is_sorted(weights) and reduction.top(weights) < limit
    invariant every term in reduction.settled_terms() { choose(term.monomial) is none }
    invariant if ending is :finished { reduction.is_finished() }
    invariant if is_modeled<V, C>() {
      differ_by_chosen(old run, reduction.terms(), divisors, weights, limit, choose)
    }

    steps_left -= 1
    spec before = reduction.terms()
    step = reduction.step(divisors, order, choose)
    match step {
      none => ending = :finished
      some(last) => if stops_after(last.factor.coefficient) { ending = :stopped }
    }

    proof if is_modeled<V, C>() {
      if step is some(taken) {
        divisor = divisors[taken.divisor]
        term_forms.multiple_differs_below(
          before,
          reduction.terms(),
          taken.factor,
          divisor,
          [form_of(divisor)],
          weights,
          limit,
        )
      } else {
        term_forms.agreeing_terms_read_alike(reduction.terms(), before)
      }
    }
  }

  spec left = reduction.terms()
  rest = reduction.into_run(order)
  proof if has_places<V>() { term_forms.agreeing_terms_read_alike(rest, left) }
  Reduced { run: rest, ending }
}

// Scales a run that isn't empty so that its leading coefficient is 1.
fn monic<V: Variable, C: Field>(run: [Term<V, C>], order: TermOrder<V>) -> Run<V, C>
    fails DegreeOverflow {
  proved require is_run(run, order.weights())
  claim if succeeds { is_run(result, order.weights()) }
  claim if succeeds and is_modeled<V, C>() {
    is_monic_multiple(form_of(result), form_of(run), order.weights())
  }

  claim if succeeds {
    every point: Point<V> {
      if total(run, point) == whole(0) { total(result, point) == whole(0) }
    }
  }

  inverse = C.one().div(run[0].coefficient) else panic("a field can divide by all but zero")
  factor = Term { coefficient: inverse, monomial: Monomial<V>.one() }
  var sum = Sum<V, C>.new()
  sum.add_multiple(run, factor, order)
  scaled = sum.into_run(order)
  proof if is_modeled<V, C>() {
    term_forms.scaling_makes_monic(scaled, factor, run, order.weights())
  }

  scaled
}

// Multiplies two divisors up to the same leading monomial, and subtracts one from the other.
fn s_polynomial<V: Variable, C: Field>(
  first: [Term<V, C>],
  second: [Term<V, C>],
  lcm: Monomial<V>,
  order: TermOrder<V>,
) -> Run<V, C> fails DegreeOverflow {
  proved require is_run(first, order.weights()), is_run(second, order.weights())
  claim if succeeds { is_run(result, order.weights()) }
  claim if succeeds and is_modeled<V, C>() {
    is_s_polynomial(form_of(result), form_of(first), form_of(second), lcm.exponents())
  }

  claim if succeeds {
    every point: Point<V> {
      if total(first, point) == whole(0) and total(second, point) == whole(0) {
        total(result, point) == whole(0)
      }
    }
  }

  (raising, lowering) = (factor_to(lcm, first), factor_to(lcm, second).neg())
  var difference = Sum<V, C>.new()
  difference.add_multiple(first, raising, order)
  spec raised = difference.terms()
  difference.add_multiple(second, lowering, order)
  run = difference.into_run(order)
  proof if is_modeled<V, C>() {
    multiples_subtract(run, raised, (raising, first), (lowering, second), lcm.exponents())
  }

  run
}

fn factor_to<V: Variable, C: Field>(lcm: Monomial<V>, divisor: [Term<V, C>]) -> Term<V, C> {
  claim if is_modeled<V, C>() { raises(result, divisor, lcm.exponents(), whole(1)) }

  monomial = lcm.div(divisor[0].monomial) else panic("a pair's lcm is a multiple of both its leads")
  proof vectors.factor_cancels(monomial.exponents(), divisor[0].monomial.exponents())
  Term { coefficient: C.one(), monomial }
}

// Returns the divisors in ascending order, without any whose leading monomial another's divides.
fn minimal<V: Variable, C: Field>(
  take divisors: List<Run<V, C>>,
  order: TermOrder<V>,
) -> List<Run<V, C>> {
  claim is_cover(result, old divisors)
  claim if is_modeled<V, C>() and every divisor in old divisors { divisor.size > 0 } {
    are_minimal(result, order.weights())
  }

  claim every point: Point<V> {
    if all_vanish(old divisors, point) { all_vanish(result, point) }
  }

  divisors.sort_with((a, b) => has_greater_lead(b, a, order))
  prove if is_modeled<V, C>() and every each in divisors { each.size > 0 } {
    every j in 0..divisors.size {
      every i in 0..j {
        top_of(divisors[i], order.weights()) <= top_of(divisors[j], order.weights())
      }
    }
  }

  var kept = List<Run<V, C>>()
  for at, divisor in divisors {
    invariant is_cover(kept, divisors[..at])
    invariant if is_modeled<V, C>() and every each in divisors { each.size > 0 } {
      are_minimal(kept, order.weights())
    }

    prove every earlier in kept {
      if has_places<V>()
          and earlier.size > 0
          and divisor.size > 0
          and earlier[0].weight(order.weights()) == divisor[0].weight(order.weights()) {
        earlier[0].monomial == divisor[0].monomial
      }
    } by {
      term_order.weights_differ(order, earlier[0].monomial, divisor[0].monomial)
    }

    if not kept.any(earlier => earlier[0].monomial.divides(divisor[0].monomial)) {
      kept.push(divisor)
    }
  }

  kept
}

// How many steps this call has taken, of either kind.
pub spec fn steps_taken() -> Int { Reduction.step.calls.size + PairQueue.choose.calls.size }

// How many pairs are waiting to be tried.
internal spec fn Completion.backlog(self) -> Int { @pairs.backlog() }

// Each step so far has been taken from the budget, which isn't overdrawn.
spec fn has_paid(budget: Int, steps_left: Int) -> Bool {
  steps_left >= 0 and steps_taken() == budget - steps_left
}

// Every divisor and waiting polynomial is zero at this point.
internal spec fn Completion.holds_at(self, point: Point<V>) -> Bool {
  all_vanish(@divisors, point) and every each in @waiting { each.holds_at(point) }
}

spec fn Waiting.holds_at(self, point: Point<V>) -> Bool { total(@run, point) == whole(0) }

spec fn Completion.follows_from(self, earlier: Completion<V, C>) -> Bool {
  every point: Point<V> {
    if earlier.holds_at(point) { @holds_at(point) }
  }
}
