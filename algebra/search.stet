// Why completion's first two stages end in a Gröbner basis. None of this is ever compiled.

import ./criterion {
  agree_at, is_confluent, is_groebner_basis, is_s_polynomial, leads_into, read_at,
}
import ./forms { Form, is_sorted }
import ./fraction { whole }
import ./pairs { Labels, Pair, PairQueue, are_coprime }
import ./probes { Probe, differ_below, follows_from, is_monic, is_rewrite, top_weight }
import ./variable { Variable, has_places }
import ./vectors { Vector }

// The state of a completion, as mathematics.
internal spec data Search<V: Variable> {
  weights: Vector,
  equations: [Form],
  divisors: [Form],
  waiting: [Form],
  // Only equations are waiting, and nothing that a pair gave.
  is_loading: Bool,
  pairs: PairQueue<V>,
  from_equations: Int,
}

// What's true before and after each step of the search.
internal spec fn Search.is_sound(self) -> Bool {
  opaque
  @says_no_more()
    and @says_no_less()
    and @is_known_to_pairs()
    and every pair in @pairs.tried { @resolves(pair) }
}

internal spec fn are_implied(divisors: [Form], equations: [Form], weights: Vector) -> Bool {
  every divisor in divisors {
    is_monic(divisor, weights) and follows_from(divisor, equations)
  }
}

spec fn Search.says_no_more(self) -> Bool {
  are_implied(@divisors, @equations, @weights)
    and every form in @waiting { follows_from(form, @equations) }
}

// The equations are combinations of the divisors that any padding would start again from.
spec fn Search.says_no_less(self) -> Bool {
  if @pairs.is_padded { return criterion.implies_all(@live(), @equations) }
  0 <= @from_equations <= @divisors.size and (@has_loaded() or @will_load())
}

spec fn Search.has_loaded(self) -> Bool {
  every probe: Probe {
    if every at, divisor in @divisors { at >= @from_equations or probe.cancels(divisor) } {
      probe.cancels_all(@equations)
    }
  }
}

spec fn Search.will_load(self) -> Bool {
  @is_loading and @from_equations == @divisors.size and every probe: Probe {
    if probe.cancels_all(@divisors) and probe.cancels_all(@waiting) {
      probe.cancels_all(@equations)
    }
  }
}

spec fn Search.is_known_to_pairs(self) -> Bool {
  @pairs.is_sound() and @pairs.size() == @divisors.size and every at in 0..@divisors.size {
    @divisors[at].size > 0 and @pairs.lead(at) == @divisors[at][0].monomial
  }
}

// The divisors, with zero in place of those that were retired.
internal spec fn Search.live(self) -> [Form] {
  opaque

  claim result.size == @divisors.size
  claim every at in 0..@divisors.size {
    result[at] == if @pairs.is_live(at) { @divisors[at] } else { [] }
  }

  range_list(0, @divisors.size).map(at => if @pairs.is_live(at) { @divisors[at] } else { [] })
}

spec fn Search.is_canceled_below(self, probe: Probe, limit: Int) -> Bool {
  probe.cancels_all_below(@live(), @weights, limit)
    and probe.cancels_all_below(@waiting, @weights, limit)
}

// The pair's two multiples only differ by lighter multiples of live and waiting polynomials.
spec fn Search.resolves(self, pair: Pair<V>) -> Bool {
  lead = pair.lcm.monomial.exponents()
  pair.first < @divisors.size and pair.second < @divisors.size and every probe: Probe {
    if @is_canceled_below(probe, @weights.weigh(lead)) {
      read_at(probe, @divisors[pair.first], lead) == read_at(probe, @divisors[pair.second], lead)
    }
  }
}

spec fn Search.has_same_goal(self, other: Search<V>) -> Bool {
  @weights == other.weights and @equations == other.equations
}

internal proof fn sound_search_is_tidy<V: Variable>(search: Search<V>) {
  require search.is_sound()
  claim search.pairs.is_sound() and search.pairs.size() == search.divisors.size
  claim are_implied(search.divisors, search.equations, search.weights)
  claim search.pairs.is_padded or search.from_equations <= search.divisors.size
}

internal proof fn search_starts<V: Variable>(search: Search<V>) {
  require search.divisors.is_empty(), search.is_loading, search.from_equations == 0
  require search.pairs.is_sound(),
    search.pairs.size() == 0,
    search.pairs.tried.is_empty(),
    not search.pairs.is_padded
  require every form in search.waiting { search.equations.has(form) }
  require every form in search.equations { search.waiting.has(form) }
  claim search.is_sound()
}

// A waiting polynomial has been replaced by what's left of it, which is zero, waiting or a divisor.
internal spec fn is_reduction<V: Variable>(
  before: Search<V>,
  after: Search<V>,
  next: Form,
  rest: Form,
) -> Bool {
  after.has_same_goal(before)
    and before.waiting.has(next)
    and (every form in before.waiting { form == next or after.waiting.has(form) })
    and (every form in after.waiting { form == rest or before.waiting.has(form) })
    and (after.is_loading or not before.is_loading)
    and if after.divisors.size == before.divisors.size {
      after.divisors == before.divisors
        and identical(after.pairs, before.pairs)
        and after.from_equations == before.from_equations
        and (rest.is_empty() or after.waiting.has(rest))
    } else {
      adds_divisor(before, after, rest)
    }
}

spec fn adds_divisor<V: Variable>(before: Search<V>, after: Search<V>, divisor: Form) -> Bool {
  added = before.divisors.size
  after.divisors == before.divisors + [divisor]
    and is_monic(divisor, before.weights)
    and after.pairs.is_sound()
    and after.pairs.size() == added + 1
    and after.pairs.extends(before.pairs)
    and after.pairs.is_live(added)
    and after.pairs.lead(added) == divisor[0].monomial
    and identical(after.pairs.tried, before.pairs.tried)
    and after.pairs.is_padded == before.pairs.is_padded
    and (after.from_equations == before.from_equations + 1
      or (after.from_equations == before.from_equations and not before.is_loading))
}

proof fn live_divisors_stay<V: Variable>(
  before: Search<V>,
  after: Search<V>,
  next: Form,
  rest: Form,
) {
  require is_reduction(before, after, next, rest), before.is_known_to_pairs()
  claim every form in before.live() { after.live().has(form) }
  claim rest.is_empty() or after.waiting.has(rest) or after.live().has(rest)
}

proof fn reduction_says_no_more<V: Variable>(
  before: Search<V>,
  after: Search<V>,
  next: Form,
  rest: Form,
) {
  require before.says_no_more(), is_reduction(before, after, next, rest)
  require is_rewrite(next, rest, before.live(), before.weights)
  claim after.says_no_more()

  prove every probe: Probe {
    if probe.cancels_all(before.equations) { probe.cancels(rest) }
  } by {
    probes.rewrite_cancels(probe, next, rest, before.live(), before.weights)
  }
}

proof fn reduction_says_no_less<V: Variable>(
  before: Search<V>,
  after: Search<V>,
  next: Form,
  rest: Form,
) {
  require before.says_no_less(), before.is_known_to_pairs(), is_reduction(before, after, next, rest)
  require is_rewrite(next, rest, before.live(), before.weights)
  claim after.says_no_less()

  if before.pairs.is_padded {
    // Each divisor that was live still is.
    prove every probe: Probe {
      if probe.cancels_all(after.live()) { probe.cancels_all(before.live()) }
    }
  } else if before.has_loaded() {
    // Equations that were loaded stay loaded.
    prove after.has_loaded()
  } else {
    prove every probe: Probe {
      if probe.cancels_all(after.divisors) and probe.cancels_all(after.waiting) {
        probe.cancels_all(before.equations)
      }
    } by {
      probes.rewrite_cancels(probe, next, rest, before.live(), before.weights)
    }
  }
}

proof fn reduction_keeps_resolved<V: Variable>(
  before: Search<V>,
  after: Search<V>,
  next: Form,
  rest: Form,
  pair: Pair<V>,
) {
  require before.resolves(pair), before.is_known_to_pairs(), is_reduction(before, after, next, rest)
  require is_rewrite(next, rest, before.live(), before.weights)
  claim after.resolves(pair)

  limit = before.weights.weigh(pair.lcm.monomial.exponents())
  live_divisors_stay(before, after, next, rest)
  prove every probe: Probe {
    if after.is_canceled_below(probe, limit) { before.is_canceled_below(probe, limit) }
  } by {
    probes.rewrite_cancels_below(probe, next, rest, before.live(), before.weights, limit)
  }
}

internal proof fn reduction_keeps_sound<V: Variable>(
  before: Search<V>,
  after: Search<V>,
  next: Form,
  rest: Form,
) {
  require before.is_sound(), is_reduction(before, after, next, rest)
  require is_rewrite(next, rest, before.live(), before.weights)
  claim after.is_sound()

  reduction_says_no_more(before, after, next, rest)
  reduction_says_no_less(before, after, next, rest)
  prove every pair in before.pairs.tried { after.resolves(pair) } by {
    reduction_keeps_resolved(before, after, next, rest, pair)
  }
}

internal proof fn padding_keeps_sound<V: Variable>(before: Search<V>, pairs: PairQueue<V>) {
  require before.is_sound(),
    not before.pairs.is_padded,
    before.from_equations != before.divisors.size
  require pairs.is_sound(),
    pairs.is_padded,
    pairs.size() == before.pairs.size(),
    pairs.tried.is_empty()
  require every at in 0..pairs.size() {
    pairs.lead(at) == before.pairs.lead(at) and pairs.is_live(at) == (at < before.from_equations)
  }

  spec after = Search { ..before, pairs }
  claim after.is_sound()
}

// With padding, one live divisor has lost some lighter multiples of the others from its tail.
internal spec fn is_new_tail<V: Variable>(before: Search<V>, after: Search<V>, at: Int) -> Bool {
  identical(after, Search { ..before, divisors: after.divisors })
    and before.pairs.is_padded
    and before.pairs.is_live(at)
    and 0 <= at < before.divisors.size
    and after.divisors.size == before.divisors.size
    and (every i in 0..before.divisors.size { i == at or after.divisors[i] == before.divisors[i] })
    and is_monic(after.divisors[at], before.weights)
    and leads_alike(before.divisors[at], after.divisors[at])
    and differ_below(
      before.divisors[at],
      after.divisors[at],
      before.live(),
      before.weights,
      top_weight(before.divisors[at], before.weights),
    )
}

spec fn leads_alike(a: Form, b: Form) -> Bool {
  a.size > 0 and b.size > 0 and a[0].monomial == b[0].monomial
}

// The divisor itself has no multiple that's lighter than its lead, so the others are enough.
proof fn tails_read_alike<V: Variable>(
  before: Search<V>,
  after: Search<V>,
  at: Int,
  probe: Probe,
  limit: Int,
  factor: Vector,
) {
  require is_new_tail(before, after, at),
    probe.cancels_all_below(after.live(), before.weights, limit)

  spec (shifted, top) = (probe.shifted(factor), top_weight(before.divisors[at], before.weights))
  claim if before.weights.weigh(factor) + top <= limit {
    shifted.read(before.divisors[at]) == shifted.read(after.divisors[at])
  }

  if before.weights.weigh(factor) + top > limit { return }
  probes.shifting_cancels_below(probe, after.live(), before.weights, limit, factor, top)
  prove every i in 0..before.divisors.size { i == at or before.live()[i] == after.live()[i] }
}

proof fn new_tail_says_no_less<V: Variable>(
  before: Search<V>,
  after: Search<V>,
  at: Int,
  probe: Probe,
) {
  require is_new_tail(before, after, at), probe.cancels_all(after.live())
  claim probe.cancels_all(before.live())

  prove every factor: Vector { probe.shifted(factor).read(before.divisors[at]) == whole(0) } by {
    limit = before.weights.weigh(factor) + top_weight(before.divisors[at], before.weights)
    tails_read_alike(before, after, at, probe, limit, factor)
  }
}

proof fn new_tail_cancels_below<V: Variable>(
  before: Search<V>,
  after: Search<V>,
  at: Int,
  probe: Probe,
  limit: Int,
) {
  require is_new_tail(before, after, at), after.is_canceled_below(probe, limit)
  claim before.is_canceled_below(probe, limit)

  prove every factor: Vector {
    if before.weights.weigh(factor) + top_weight(before.divisors[at], before.weights) < limit {
      probe.shifted(factor).read(before.divisors[at]) == whole(0)
    }
  } by {
    tails_read_alike(before, after, at, probe, limit, factor)
  }

  prove every i in 0..before.divisors.size { i == at or before.live()[i] == after.live()[i] }
}

proof fn new_tail_keeps_resolved<V: Variable>(
  before: Search<V>,
  after: Search<V>,
  at: Int,
  pair: Pair<V>,
) {
  require is_new_tail(before, after, at), before.is_known_to_pairs(), before.resolves(pair)

  spec lead = pair.lcm.monomial.exponents()

  require lead == before.pairs.lead(pair.first).lcm(before.pairs.lead(pair.second))

  claim after.resolves(pair)

  (limit, own) = (before.weights.weigh(lead), before.divisors[at][0].monomial)
  prove every probe: Probe {
    if after.is_canceled_below(probe, limit) {
      read_at(probe, after.divisors[pair.first], lead)
        == read_at(probe, after.divisors[pair.second], lead)
    }
  } by {
    new_tail_cancels_below(before, after, at, probe, limit)
    if at == pair.first or at == pair.second {
      vectors.divisors_weigh_less(before.weights, own, lead)
      tails_read_alike(before, after, at, probe, limit, lead.over(own))
    }
  }
}

internal proof fn new_tail_keeps_sound<V: Variable>(before: Search<V>, after: Search<V>, at: Int) {
  require has_places<V>(), before.is_sound(), is_new_tail(before, after, at)
  claim after.is_sound()

  unfold before.is_sound()
  unfold after.is_sound()
  (was, now) = (before.divisors[at], after.divisors[at])
  pairs.sound_queues_are_tidy(before.pairs)
  prove after.says_no_more() by {
    prove every form in before.live() { follows_from(form, before.equations) }
    probes.dividing_keeps_congruent(
      was,
      now,
      before.live(),
      before.weights,
      top_weight(was, before.weights),
      before.equations,
    )
    probes.congruent_forms_follow(was, now, before.equations)
  }

  prove every probe: Probe {
    if probe.cancels_all(after.live()) { probe.cancels_all(before.live()) }
  } by {
    new_tail_says_no_less(before, after, at, probe)
  }

  prove after.says_no_less()
  prove after.is_known_to_pairs()
  prove every pair in before.pairs.tried { after.resolves(pair) } by {
    new_tail_keeps_resolved(before, after, at, pair)
  }
}

proof fn s_polynomial_follows(form: Form, a: Form, b: Form, lead: Vector, equations: [Form]) {
  require is_s_polynomial(form, a, b, lead), follows_from(a, equations), follows_from(b, equations)
  claim follows_from(form, equations)

  prove every probe: Probe {
    every factor: Vector {
      if probe.cancels_all(equations) { probe.shifted(factor).read(form) == whole(0) }
    }
  } by {
    shifted = probe.shifted(factor)
    probes.shifting_cancels(probe, equations, factor)
    fraction.opposites_cancel(whole(0))
  }
}

internal proof fn pairing_keeps_sound<V: Variable>(
  before: Search<V>,
  after: Search<V>,
  pair: Pair<V>,
  form: Form,
) {
  require has_places<V>(), before.is_sound(), before.waiting.is_empty(), after.waiting == [form]
  require after.has_same_goal(before),
    after.divisors == before.divisors,
    after.from_equations == before.from_equations
  require after.pairs.is_sound(),
    after.pairs.size() == before.pairs.size(),
    after.pairs.extends(before.pairs)
  require after.pairs.is_padded == before.pairs.is_padded,
    identical(after.pairs.tried, before.pairs.tried + [pair])
  require pair.first < before.divisors.size, pair.second < before.divisors.size

  spec (a, b, lead) =
    (before.divisors[pair.first], before.divisors[pair.second], pair.lcm.monomial.exponents())

  require is_s_polynomial(form, a, b, lead), is_sorted(form, before.weights)

  claim after.is_sound()

  unfold before.is_sound()
  unfold after.is_sound()
  pairs.sound_queues_are_tidy(after.pairs)
  prove after.live() == before.live()
  prove after.says_no_more() by { s_polynomial_follows(form, a, b, lead, before.equations) }
  prove after.says_no_less() by { prove before.pairs.is_padded or before.has_loaded() }
  prove after.is_known_to_pairs()
  prove after.pairs.tried.has(pair)
  criterion.leads_cancel(form, a, b, lead, before.weights)
  prove every probe: Probe {
    if probe.cancels_below(form, before.weights, before.weights.weigh(lead)) {
      read_at(probe, a, lead) == read_at(probe, b, lead)
    }
  } by {
    vectors.weight_of_one(before.weights)
    probes.no_shift(probe)
    fraction.no_difference(read_at(probe, a, lead), read_at(probe, b, lead))
  }

  prove after.resolves(pair)
  prove every earlier in before.pairs.tried { after.resolves(earlier) }
}

// Reading at a multiple of a lead is reading at that lead, with a shifted probe.
proof fn reading_shifts(probe: Probe, divisor: Form, lead: Vector, multiple: Vector) {
  require leads_into(divisor, lead), lead.divides(multiple)
  claim read_at(probe, divisor, multiple)
    == read_at(probe.shifted(multiple.over(lead)), divisor, lead)

  (outer, inner) = (multiple.over(lead), lead.over(divisor[0].monomial))
  probes.shifts_compose(probe, outer, inner)
  vectors.is_product(multiple.over(divisor[0].monomial), outer, inner)
}

// Two divisors that agree at the lcm of their leads also agree at each multiple of that.
proof fn pair_agrees<V: Variable>(
  search: Search<V>,
  probe: Probe,
  i: Int,
  j: Int,
  multiple: Vector,
) {
  require search.says_no_more(), search.is_known_to_pairs(), search.waiting.is_empty()
  require search.pairs.applies_to(i, multiple), search.pairs.applies_to(j, multiple)

  spec (a, b, weights) = (search.divisors[i], search.divisors[j], search.weights)
  spec lead = search.pairs.lead(i).lcm(search.pairs.lead(j))

  require are_coprime(search.pairs.lead(i), search.pairs.lead(j))
    or any pair in search.pairs.tried {
      pair.first == i
        and pair.second == j
        and pair.lcm.monomial.exponents() == lead
        and search.resolves(pair)
    }

  require probe.cancels_all_below(search.live(), weights, weights.weigh(multiple))

  claim read_at(probe, a, multiple) == read_at(probe, b, multiple)

  shifted = probe.shifted(multiple.over(lead))
  vectors.divisors_weigh_less(weights, lead, multiple)
  probes.shifting_cancels_below(
    probe,
    search.live(),
    weights,
    weights.weigh(multiple),
    multiple.over(lead),
    weights.weigh(lead),
  )
  reading_shifts(probe, a, lead, multiple)
  reading_shifts(probe, b, lead, multiple)
  if are_coprime(a[0].monomial, b[0].monomial) {
    vectors.products_commute(a[0].monomial, b[0].monomial)
    vectors.factor_cancels(a[0].monomial, b[0].monomial)
    vectors.factor_cancels(b[0].monomial, a[0].monomial)
    criterion.coprime_leads_agree(shifted, a, b, weights)
  } else {
    // Otherwise the pair has been tried.
    prove search.is_canceled_below(shifted, weights.weigh(lead))
  }
}

proof fn live_divisors_agree<V: Variable>(search: Search<V>, probe: Probe, lead: Vector) {
  require has_places<V>(), search.is_sound(), search.waiting.is_empty(), search.pairs.is_empty()
  require probe.cancels_all_below(search.live(), search.weights, search.weights.weigh(lead))
  claim agree_at(probe, search.live(), lead)

  pairs.sound_queues_are_tidy(search.pairs)
  (queue, size) = (search.pairs, search.divisors.size)
  labels = Labels { values: search.divisors.map(divisor => read_at(probe, divisor, lead)) }
  prove every pair in queue.tried {
    if pair.lcm.monomial.exponents().divides(lead) {
      labels.of(pair.first) == labels.of(pair.second)
    }
  } by {
    pair_agrees(search, probe, pair.first, pair.second, lead)
  }

  // Divisors with coprime leads agree without being tried.
  prove every i in 0..size {
    every j in 0..size {
      if queue.applies_to(i, lead)
          and queue.applies_to(j, lead)
          and are_coprime(queue.lead(i), queue.lead(j)) {
        labels.of(i) == labels.of(j)
      }
    }
  }

  pairs.tried_pairs_are_enough(queue, labels, lead)
}

internal proof fn search_ends_in_basis<V: Variable>(search: Search<V>) {
  require has_places<V>(), search.is_sound(), search.waiting.is_empty(), search.pairs.is_empty()
  claim is_groebner_basis(search.divisors, search.equations, search.weights)

  (live, weights) = (search.live(), search.weights)
  unfold search.is_sound()
  prove every probe: Probe {
    every lead: Vector {
      if probe.cancels_all_below(live, weights, weights.weigh(lead)) { agree_at(probe, live, lead) }
    }
  } by {
    live_divisors_agree(search, probe, lead)
  }

  // The criterion needs the live divisors to agree wherever they meet.
  prove is_confluent(live, weights)

  // It also needs them to imply the equations.
  prove criterion.implies_all(live, search.equations)

  criterion.buchbergers_criterion(live, search.equations, weights)
  criterion.covering_keeps_basis(live, search.divisors, search.equations, weights)
}
