// Ties the state of a completion to the proof about its search.

part of completion

// The factor has this coefficient, and takes the divisor's lead up to this monomial.
spec fn raises<V: Variable, C: Field>(
  factor: Term<V, C>,
  divisor: [Term<V, C>],
  lead: Vector,
  coefficient: Fraction,
) -> Bool {
  divisor.size > 0
    and factor.coefficient.number() == coefficient
    and factor.monomial.exponents() == lead.over(divisor[0].monomial.exponents())
}

// Each pair has a factor and the divisor that it multiplies.
proof fn multiples_subtract<V: Variable, C: Field>(
  difference: [Term<V, C>],
  raised: [Term<V, C>],
  first: (Term<V, C>, [Term<V, C>]),
  second: (Term<V, C>, [Term<V, C>]),
  lead: Vector,
) {
  require has_places<V>(),
    raises(first.0, first.1, lead, whole(1)),
    raises(second.0, second.1, lead, whole(-1))
  require terms.is_sum_with_multiple(raised, [], first.0, first.1)
  require terms.is_sum_with_multiple(difference, raised, second.0, second.1)
  claim is_s_polynomial(form_of(difference), form_of(first.1), form_of(second.1), lead)

  prove every probe: Probe {
    probe.read(form_of(difference)) == read_at(probe, form_of(first.1), lead)
      .plus(whole(-1).times(read_at(probe, form_of(second.1), lead)))
  } by {
    term_forms.reading_of_sum(probe, raised, [], first.0, first.1)
    term_forms.reading_of_sum(probe, difference, raised, second.0, second.1)
    prove probe.read(form_of<V, C>([])) == whole(0)
    multiple = read_at(probe, form_of(first.1), lead)
    prove whole(1).times(multiple) == multiple
    prove probe.read(form_of(raised)) == multiple
  }
}

// The two differ by multiples that weigh less than the limit, of divisors that `choose` may pick.
spec fn differ_by_chosen<V: Variable, C: Field>(
  a: [Term<V, C>],
  b: [Term<V, C>],
  divisors: [Run<V, C>],
  weights: Vector,
  limit: Int,
  choose: pure fn(Monomial<V>) -> Size?,
) -> Bool {
  every probe: Probe {
    cancels_chosen = every monomial: Monomial<V> {
      if choose(monomial) returns some(at) {
        at >= divisors.size or probe.cancels_below(form_of(divisors[at]), weights, limit)
      }
    }

    if cancels_chosen { probe.read(form_of(a)) == probe.read(form_of(b)) }
  }
}

spec fn waiting_forms<V: Variable, C: Field>(waiting: [Waiting<V, C>]) -> [Form] {
  opaque

  claim result.size == waiting.size
  claim every at in 0..waiting.size { result[at] == form_of(waiting[at].run) }

  waiting.map(each => form_of(each.run))
}

// `waiting` is given separately, since a polynomial is off the list while it's being reduced.
spec fn Completion.search(self, waiting: [Waiting<V, C>]) -> Search<V> {
  Search {
    weights: @order.weights(),
    equations: forms_of(@equations),
    divisors: forms_of(@divisors),
    waiting: waiting_forms(waiting),
    is_loading: every each in waiting { each.origin is :equation },
    pairs: @pairs,
    from_equations: @from_equations,
  }
}

// It's in stage 1 or 2.
spec fn Completion.is_searching(self, waiting: [Waiting<V, C>]) -> Bool {
  @tails_reduced == 0 and @search(waiting).is_sound()
}

// It's in stage 3.
spec fn Completion.has_basis(self) -> Bool {
  @waiting.is_empty()
    and @pairs.is_empty()
    and @is_groebner_basis()
    and (@tails_reduced == 0 or @has_minimal_divisors())
    and have_reduced_tails(forms_of(@divisors), @tails_reduced)
}

spec fn Completion.has_minimal_divisors(self) -> Bool {
  is_minimal(forms_of(@divisors), @order.weights())
}

// The same as `is_minimal`, for runs.
spec fn are_minimal<V: Variable, C: Field>(runs: [Run<V, C>], weights: Vector) -> Bool {
  every j in 0..runs.size {
    runs[j].size > 0 and every i in 0..j {
      top_of(runs[i], weights) < top_of(runs[j], weights)
        and not runs[i][0].monomial.exponents().divides(runs[j][0].monomial.exponents())
    }
  }
}

// The divisors are combinations of the equations, and a Gröbner basis for all of those.
internal spec fn Completion.is_groebner_basis(self) -> Bool {
  opaque
  are_implied(forms_of(@divisors), forms_of(@equations), @order.weights())
    and is_groebner_basis(forms_of(@divisors), forms_of(@equations), @order.weights())
}

internal spec fn Completion.is_sound(self) -> Bool {
  not is_modeled<V, C>() or @is_searching(@waiting) or @has_basis()
}

// It would be sound if this polynomial were back on the list.
spec fn Completion.is_sound_with(self, taken: Waiting<V, C>) -> Bool {
  not is_modeled<V, C>() or @is_searching(@waiting + [taken])
}

// Padding hasn't started, and a pair has given a divisor, so all the equations have been loaded.
spec fn Completion.can_pad(self) -> Bool {
  not is_modeled<V, C>()
    or (@is_searching(@waiting) and not @pairs.is_padded and @from_equations < @divisors.size)
}

internal spec fn Completion.has_same_goal(self, other: Completion<V, C>) -> Bool {
  identical(@order, other.order)
    and identical(@equations, other.equations)
    and (@swelling is :allowed) == (other.swelling is :allowed)
}

proof fn completion_starts<V: Variable, C: Field>(started: Completion<V, C>) {
  require started.divisors.is_empty(), started.from_equations == 0, started.tails_reduced == 0

  spec queue = started.pairs

  require queue.is_sound(), queue.size() == 0, queue.tried.is_empty(), not queue.is_padded
  require every each in started.waiting {
    each.origin is :equation and any run in started.equations { identical(run, each.run) }
  }

  require every run in started.equations {
    any each in started.waiting { identical(run, each.run) }
  }

  claim started.is_searching(started.waiting)

  search.search_starts(started.search(started.waiting))
}

proof fn live_divisors_are_usable<V: Variable, C: Field>(
  completion: Completion<V, C>,
  waiting: [Waiting<V, C>],
) {
  require completion.is_searching(waiting)

  spec (queue, live) = (completion.pairs, completion.search(waiting).live())
  claim queue.is_sound() and queue.size() == completion.divisors.size
  claim every at in 0..queue.size() {
    if queue.is_live(at) { live.has(form_of(completion.divisors[at])) }
  }
}

// What's left of a polynomial can take its place, and can be dropped if it's zero.
proof fn reducing_keeps_searching<V: Variable, C: Field>(
  completion: Completion<V, C>,
  next: Waiting<V, C>,
  rest: Waiting<V, C>,
) {
  spec others = completion.waiting
  spec was = completion.search(others + [next])

  require completion.is_searching(others + [next]), rest.origin == next.origin
  require is_rewrite(form_of(next.run), form_of(rest.run), was.live(), was.weights)

  claim completion.is_searching(others + [rest])
  claim if rest.run.is_empty() { completion.is_searching(others) }

  (form, left) = (form_of(next.run), form_of(rest.run))
  search.reduction_keeps_sound(was, completion.search(others + [rest]), form, left)
  if rest.run.is_empty() {
    search.reduction_keeps_sound(was, completion.search(others), form, left)
  }
}

proof fn new_divisor_keeps_searching<V: Variable, C: Field>(
  before: Completion<V, C>,
  after: Completion<V, C>,
  next: Waiting<V, C>,
) {
  spec added = before.divisors.size

  require before.is_searching(before.waiting + [next])
  require after.has_same_goal(before), after.tails_reduced == 0
  require identical(after.waiting, before.waiting)
  require after.divisors.size == added + 1, identical(after.divisors[..added], before.divisors)

  spec divisor = form_of(after.divisors[added])

  require is_monic_multiple(divisor, form_of(next.run), before.order.weights())
  require after.pairs.is_sound(), after.pairs.size() == added + 1, after.pairs.extends(before.pairs)
  require after.pairs.is_live(added), after.pairs.lead(added) == next.run[0].monomial.exponents()
  require identical(after.pairs.tried, before.pairs.tried),
    after.pairs.is_padded == before.pairs.is_padded
  require after.from_equations
    == before.from_equations + if next.origin is :equation { 1 } else { 0 }

  claim after.is_searching(after.waiting)
  claim next.origin is :equation
    or after.pairs.is_padded
    or after.from_equations < after.divisors.size

  (was, now) = (before.search(before.waiting + [next]), after.search(after.waiting))
  search.reduction_keeps_sound(was, now, form_of(next.run), divisor)
}

proof fn tidying_keeps_searching<V: Variable, C: Field>(
  before: Completion<V, C>,
  after: Completion<V, C>,
  at: Int,
  tail: [Term<V, C>],
) {
  require is_modeled<V, C>(), before.is_searching(before.waiting), 0 <= at < before.divisors.size
  require before.pairs.is_padded, before.pairs.is_live(at), before.divisors[at].size > 0
  require identical(after, Completion { ..before, divisors: after.divisors, untidy: after.untidy })
  require after.divisors.size == before.divisors.size
  require identical(after.divisors, before.divisors.with_item_at(at, after.divisors[at]))
  require identical(after.divisors[at], before.divisors[at][..1] + tail)

  spec (was, now) = (before.search(before.waiting), after.search(after.waiting))
  spec old_tail = before.divisors[at][1..]

  require differ_below(
    form_of(old_tail),
    form_of(tail),
    was.live(),
    was.weights,
    top_of(old_tail, was.weights) + 1,
  )

  claim after.is_searching(after.waiting)

  (earlier, later) = (was.divisors[at], now.divisors[at])
  search.sound_search_is_tidy(was)
  prove earlier == earlier[..1] + form_of(old_tail)
  prove later == earlier[..1] + form_of(tail)
  prove is_monic(later, was.weights) by {
    term_forms.runs_are_sorted(after.divisors[at], was.weights)
  }

  prove top_of(old_tail, was.weights) + 1 <= probes.top_weight(earlier, was.weights)
  prove every probe: Probe {
    if probe.cancels_all_below(was.live(), was.weights, probes.top_weight(earlier, was.weights)) {
      probe.read(earlier) == probe.read(later)
    }
  } by {
    prove probe.cancels_all_below(was.live(), was.weights, top_of(old_tail, was.weights) + 1)
    probes.readings_add(probe, earlier[..1], form_of(old_tail))
    probes.readings_add(probe, earlier[..1], form_of(tail))
  }

  prove every i in 0..was.divisors.size { i == at or now.divisors[i] == was.divisors[i] }
  search.new_tail_keeps_sound(was, now, at)
}

proof fn choosing_keeps_searching<V: Variable, C: Field>(
  before: Completion<V, C>,
  after: Completion<V, C>,
) {
  spec queue = after.pairs

  require before.is_searching(before.waiting),
    identical(after, Completion { ..before, pairs: queue })
  require queue.is_sound() or not before.pairs.is_sound(), queue.is_later_stage_of(before.pairs)

  claim after.is_searching(after.waiting)
}

proof fn pairing_keeps_searching<V: Variable, C: Field>(
  before: Completion<V, C>,
  after: Completion<V, C>,
  pair: Pair<V>,
) {
  spec queue = after.pairs

  require is_modeled<V, C>(),
    before.is_searching(before.waiting),
    before.waiting.is_empty(),
    after.waiting.size == 1
  require identical(after, Completion { ..before, pairs: queue, waiting: after.waiting })
  require queue.is_sound() or not before.pairs.is_sound()
  require queue.size() == before.pairs.size(), queue.extends(before.pairs)
  require queue.is_padded == before.pairs.is_padded,
    identical(queue.tried, before.pairs.tried + [pair])
  require pair.first < before.divisors.size, pair.second < before.divisors.size

  spec form = form_of(after.waiting[0].run)

  require is_s_polynomial(
    form,
    form_of(before.divisors[pair.first]),
    form_of(before.divisors[pair.second]),
    pair.lcm.monomial.exponents(),
  )

  claim after.is_searching(after.waiting)

  search.sound_search_is_tidy(before.search(before.waiting))
  term_forms.runs_are_sorted(after.waiting[0].run, after.order.weights())
  search.pairing_keeps_sound(before.search(before.waiting), after.search(after.waiting), pair, form)
}

proof fn search_is_over<V: Variable, C: Field>(completion: Completion<V, C>) {
  require is_modeled<V, C>(),
    completion.is_sound(),
    completion.waiting.is_empty(),
    completion.pairs.is_empty()
  claim completion.has_basis()
  claim every divisor in completion.divisors { divisor.size > 0 }

  if not completion.has_basis() {
    search.search_ends_in_basis(completion.search(completion.waiting))
  }
}

// The kept divisors are some of the others, and apply wherever those do.
spec fn is_cover<V: Variable, C: Field>(kept: [Run<V, C>], divisors: [Run<V, C>]) -> Bool {
  (every each in kept {
    any divisor in divisors { identical(each, divisor) }
  })
    and every divisor in divisors {
      not has_places<V>() or divisor.is_empty() or not is_irreducible(divisor[0].monomial, kept)
    }
}

internal proof fn irreducible_is_standard<V: Variable, C: Field>(
  monomial: Monomial<V>,
  divisors: [Run<V, C>],
) {
  require has_places<V>()
  claim is_irreducible(monomial, divisors) == is_standard(monomial.exponents(), forms_of(divisors))
}

internal proof fn irreducible_is_remainder<V: Variable, C: Field>(
  run: [Term<V, C>],
  divisors: [Run<V, C>],
) {
  require has_places<V>(), every term in run { is_irreducible(term.monomial, divisors) }
  claim criterion.is_remainder(form_of(run), forms_of(divisors))
}

proof fn dropping_keeps_basis<V: Variable, C: Field>(
  before: Completion<V, C>,
  after: Completion<V, C>,
) {
  require is_modeled<V, C>(),
    before.has_basis(),
    identical(after, Completion { ..before, divisors: after.divisors })
  require if before.tails_reduced == 0 {
    is_cover(after.divisors, before.divisors) and are_minimal(after.divisors, after.order.weights())
  } else {
    identical(after.divisors, before.divisors)
  }

  claim after.has_basis() and after.has_minimal_divisors()

  if before.tails_reduced > 0 { return }
  unfold before.is_groebner_basis()
  unfold after.is_groebner_basis()
  (was, now) = (forms_of(before.divisors), forms_of(after.divisors))
  prove every divisor in before.divisors { was.has(form_of(divisor)) }
  prove every form in now { was.has(form) }
  prove every at in 0..was.size { not is_standard(was[at][0].monomial, now) } by {
    irreducible_is_standard(before.divisors[at][0].monomial, after.divisors)
  }

  criterion.covering_keeps_basis(was, now, forms_of(before.equations), before.order.weights())
}

proof fn new_tail_keeps_basis<V: Variable, C: Field>(
  before: Completion<V, C>,
  after: Completion<V, C>,
  tail: [Term<V, C>],
) {
  spec (at, weights) = (before.tails_reduced, before.order.weights())

  require is_modeled<V, C>(),
    before.has_basis(),
    after.has_same_goal(before),
    at < before.divisors.size
  require after.waiting.is_empty(),
    identical(after.pairs, before.pairs),
    before.divisors[at].size > 0
  require after.divisors.size == before.divisors.size
  require identical(after.divisors, before.divisors.with_item_at(at, after.divisors[at]))
  require identical(after.divisors[at], before.divisors[at][..1] + tail)

  spec old_tail = before.divisors[at][1..]

  require differ_below(
    form_of(old_tail),
    form_of(tail),
    forms_of(before.divisors),
    weights,
    top_of(old_tail, weights) + 1,
  )

  require before.has_minimal_divisors()
  require after.tails_reduced == at
    or (after.tails_reduced == at + 1
      and every term in tail { is_irreducible(term.monomial, before.divisors) })

  claim after.has_basis()

  (was, now, equations) =
    (forms_of(before.divisors), forms_of(after.divisors), forms_of(before.equations))
  lead = was[at][..1]
  prove was[at] == lead + form_of(old_tail)
  prove now[at] == lead + form_of(tail)
  probes.dividing_keeps_congruent(
    form_of(old_tail),
    form_of(tail),
    was,
    weights,
    top_of(old_tail, weights) + 1,
    equations,
  )
  prove every probe: Probe {
    if probe.cancels_all(equations) { probe.read(was[at]) == probe.read(now[at]) }
  } by {
    probes.readings_add(probe, lead, form_of(old_tail))
    probes.readings_add(probe, lead, form_of(tail))
  }

  probes.congruent_forms_follow(was[at], now[at], equations)
  prove is_monic(now[at], weights) by { term_forms.runs_are_sorted(after.divisors[at], weights) }
  prove every i in 0..was.size { i == at or now[i] == was[i] }
  prove every i in 0..was.size { leads_into(now[i], was[i][0].monomial) }
  criterion.covering_keeps_basis(was, now, equations, weights)

  // The leads haven't changed, so the same monomials are standard.
  prove every i in 0..was.size { now[i].size > 0 and now[i][0].monomial == was[i][0].monomial }
  prove after.has_minimal_divisors()
  prove every monomial: Vector {
    if is_standard(monomial, was) { is_standard(monomial, now) }
  }

  if after.tails_reduced > at { irreducible_is_remainder(tail, before.divisors) }
  prove now[at][1..] == form_of(tail)
}

// What the rest of the proof needs to know of a sound completion.
internal proof fn sound_completions_have_bases<V: Variable, C: Field>(
  completion: Completion<V, C>,
) {
  require is_modeled<V, C>(), completion.is_sound()

  spec (divisors, equations) = (forms_of(completion.divisors), forms_of(completion.equations))
  claim are_implied(divisors, equations, completion.order.weights())
  claim if completion.is_done() {
    is_reduced_basis(divisors, equations, completion.order.weights())
  }

  prove every at in 0..divisors.size { forms.is_sorted(divisors[at], completion.order.weights()) }

  if completion.is_done() { search_is_over(completion) }
}
